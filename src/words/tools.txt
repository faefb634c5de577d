adze allen-key anvil auger awl ax axe bandsaw bellows belt-sander bevel bit blade blowtorch
bolt-cutter box-cutter brace bradawl broom brush buzz-saw caliper calipers can-opener chainsaw
chisel chuck circular-saw clamp claw-hammer cleaver clippers comb compass coping-saw corkscrew
crimper crowbar cultivator cutter dibber die dolly drawknife drill drill-bit drill-press edger file
flail flashlight float forceps fork fretsaw froe funnel gauge gavel gimlet glue-gun gouge grater
grinder grindstone hacksaw hammer handsaw hatchet heat-gun hex-key hoe hoist hole-punch hook hose
iron jack jackhammer jig jigsaw jimmy jointer knife ladder ladle lathe lawnmower leaf-blower level
lever loom loppers machete magnet mallet mattock maul micrometer mill miter-saw mixer monkey-wrench
mop mortar mower multimeter multitool nail-gun needle nippers oilcan paintbrush peeler pen pencil
penknife pestle pick pickax pickaxe pincers pipe-wrench pitchfork plane planer pliers plough plow
plumb plumb-bob plunger pocketknife press protractor pruner pry-bar pulley pump punch putty-knife
rake rasp ratchet razor reamer riveter roller rope router rule ruler sander sandpaper saw sawhorse
scale scalpel scissors scoop scraper screwdriver scribe scythe secateurs shears shim shovel sickle
sieve sledge sledgehammer snips socket socket-wrench soldering-iron spade spanner spatula
spirit-level spokeshave spoon square staple-gun stapler stepladder strimmer stud-finder swab
t-square table-saw tamper tap tape tape-measure thimble tiller tin-snips tongs torch torque-wrench
trimmer trowel tweezers utility-knife vice vise voltmeter watering-can wedge welder wheelbarrow
whetstone whisk winch wire-brush wire-cutter wire-stripper workbench wrench
