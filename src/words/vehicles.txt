aeroplane aircraft airliner airplane airship ambulance ark balloon barge battleship bicycle bike
biplane blimp boat bobsled buggy bulldozer bus cab cable-car camper canoe car caravan carriage cart
catamaran chariot chopper clipper coach combine convertible coupe crane cruise-ship cruiser cutter
destroyer dhow digger dinghy dirigible dogsled dray dump-truck excavator ferry fire-engine
fire-truck forklift freighter frigate funicular galleon galley gig glider go-kart golf-cart gondola
hang-glider hatchback hearse helicopter hot-rod houseboat hovercraft hydrofoil jalopy jeep jet
jet-ski jumbo-jet junk kart kayak ketch lifeboat limo limousine liner locomotive longboat lorry
luge metro minibus minivan monorail moped motorbike motorboat motorcycle motorhome pickup plane
police-car pram punt quad race-car raft rickshaw rig roadster rocket rover rowboat sailboat sampan
school-bus schooner scooter scow seaplane sedan segway semi ship shuttle skateboard skiff sled
sledge sleigh sloop snowmobile snowplow spacecraft spaceship speedboat stagecoach steamboat steamer
steamroller streetcar stroller sub submarine subway suv tandem tank tanker taxi toboggan tow-truck
tractor trailer train tram trawler tricycle trike trolley truck tug tugboat tuk-tuk unicycle van
wagon warship wheelchair yacht yawl zeppelin
