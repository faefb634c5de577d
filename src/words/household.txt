alarm-clock armchair armoire attic basin basket bath bathroom bathtub bed bedroom bedspread bench
bin blanket blender blind book bookcase bookshelf bottle bowl box broom brush bucket buffet bulb
bunk bureau cabinet calendar candle carpet ceiling chair chandelier chest chimney clock closet
coaster coffee-table colander comb computer cooker cot couch counter cradle crib cup cupboard
curtain cushion desk dish dishwasher divan door doorbell doorknob doormat drapes drawer dresser
dryer dustpan duvet fan faucet fireplace floor fork frame freezer fridge frying-pan furnace futon
garage glass hammock hamper hanger hearth heater hob hook hutch iron jar jug kettle key kitchen
knife ladle lamp lampshade laptop light lightbulb living-room lock mantel mat mattress microwave
mirror mixer mop mug napkin nightstand ottoman oven painting pan pantry phone photo piano picture
pillow pitcher plant plate plug poster pot pouf printer quilt rack radiator radio recliner
refrigerator remote roof rug safe saucepan saucer scale settee shampoo sheet shelf shower shutter
sideboard sink skillet soap socket sofa spatula speaker sponge spoon stairs stereo stool stove
switch table tablecloth tap teacup teapot teaspoon telephone television thermostat tissue toaster
toilet toothbrush toothpaste towel toy trash-can tray trunk tub tv urn vacuum vanity vase wall
wallpaper wardrobe washer washing-machine whisk window wok
