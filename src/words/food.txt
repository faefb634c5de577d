almond apple apple-pie bacon bagel baguette baklava banana bap beef biryani biscuit bisque blini
borscht bread brie brioche brisket broth brownie bun burger burrito butter cake calzone candy
caramel cashew casserole caviar cereal cheddar cheese cheeseburger cheesecake chicken chili chips
chocolate chop chow-mein chowder churro chutney cobbler cod coleslaw cookie cornbread couscous crab
cracker cream crepe crisps croissant crumble crumpet cupcake curry custard dal dim-sum dip donut
doughnut duck dumpling eclair egg empanada enchilada fajita falafel feta fish flan flapjack
focaccia fondue french-fries fried-chicken fried-rice fries frittata fritter fudge gazpacho gelato
gingerbread gnocchi gouda goulash granola gravy grits guacamole gumbo gyoza gyro haggis halva ham
hamburger hash hazelnut honey hot-dog hotpot hummus ice-cream jam jambalaya jelly jerky kebab
ketchup kimchi korma lamb lasagna lasagne latke licorice lobster lollipop lox mac-and-cheese
macaron macaroni marmalade marshmallow marzipan mash mayo mayonnaise meat meatball meatloaf
meringue miso mochi moussaka mousse mozzarella muesli muffin mustard mutton naan nachos noodle
nougat nugget nut oatmeal oats omelet omelette pad-thai paella pancake panini parfait pasta
pastrami pastry pasty pate peanut peanut-butter pecan pepperoni pesto pho pickle pie pierogi pilaf
pistachio pita pizza polenta popcorn pork porridge poutine pretzel pudding quesadilla quiche quinoa
ramen ratatouille ravioli relish ribs rice risotto roast roll roti rusk salad salami salmon salsa
samosa sandwich sashimi satay sauerkraut sausage schnitzel scone shortbread shrimp slaw soba sorbet
souffle soup spaghetti spam spring-roll steak stew stir-fry strudel stuffing sub sugar sundae sushi
syrup taco taffy tamale tapas tart tempura tiramisu toast toffee tofu torte tortilla trifle truffle
tuna turkey udon veal venison wafer waffle walnut wings wonton wrap yoghurt yogurt ziti
