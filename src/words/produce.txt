acai apple apricot artichoke arugula asparagus aubergine avocado banana bean beet beetroot
bell-pepper berry bilberry blackberry blackcurrant blueberry bok-choy boysenberry breadfruit
broccoli brussels-sprout butternut cabbage cantaloupe carrot cassava cauliflower celeriac celery
chard cherry chickpea chicory chili chilli chive citron clementine coconut collard corn courgette
crabapple cranberry cress cucumber currant daikon damson date dragonfruit durian edamame eggplant
elderberry endive fennel fig garlic gherkin ginger goji gooseberry gourd grape grapefruit
green-bean guava honeydew horseradish huckleberry jackfruit jalapeno jicama jujube kale kiwi
kiwifruit kohlrabi kumquat leek lemon lentil lettuce lime lingonberry longan loquat lychee maize
mandarin mango mangosteen marrow melon mulberry mushroom nectarine okra olive onion orange papaya
parsnip passionfruit pawpaw pea peach pear pepper persimmon pineapple plantain plum pomegranate
pomelo potato prune pumpkin quince radicchio radish raisin rambutan raspberry redcurrant rhubarb
rocket romaine rutabaga satsuma scallion shallot sloe sorrel soursop soy soybean spinach
spring-onion sprout spud squash starfruit strawberry sultana swede sweet-potato sweetcorn tamarind
tangelo tangerine taro tomatillo tomato turnip ugli watercress watermelon yam yuca yuzu zucchini
