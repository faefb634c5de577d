aardvark albatross alligator alpaca anaconda anchovy angelfish ant anteater antelope ape aphid
armadillo asp auk axolotl baboon badger bald-eagle barnacle barracuda bass bat beagle bear beaver
bedbug bee beetle beluga bird bison blackbird blue-jay blue-whale bluebird boa boar bobcat bonobo
buck budgie buffalo bug bull bulldog bullfrog bumblebee bunny butterfly buzzard caiman calf camel
canary capybara cardinal caribou carp cassowary cat caterpillar catfish centipede chameleon cheetah
chick chicken chimp chimpanzee chinchilla chipmunk cicada clam clownfish cobra cockatoo cockroach
cod collie colt condor coral corgi cormorant cougar cow coyote crab crane crayfish cricket
crocodile crow cub cuckoo cuttlefish deer dingo dinosaur dodo doe dog dolphin donkey dormouse dove
dragonfly duck dugong eagle earthworm earwig echidna eel egret eland elephant elk emu ermine ewe
falcon fawn ferret finch firefly fish flamingo flea flounder fly foal fox frog gazelle gecko gerbil
gibbon giraffe gnat gnu goat goldfinch goldfish goose gopher gorilla grasshopper greyhound grizzly
grizzly-bear groundhog grouse grub guinea-pig gull guppy haddock halibut hamster hare hawk hedgehog
hen heron herring hippo hippopotamus hog hornet horse hound human hummingbird husky hyena ibex ibis
iguana impala insect jackal jackdaw jaguar jay jellyfish kangaroo kestrel killer-whale kingfisher
kite kitten kiwi koala koi komodo-dragon kookaburra krill kudu ladybird ladybug lamb lark leech
lemming lemur leopard lion lizard llama lobster locust loon louse lynx macaque macaw mackerel
magpie mallard mamba mammoth manatee mandrill manta-ray mantis mare marlin marmoset marmot marten
meerkat midge millipede mink minnow mite mockingbird mole mongoose monkey moose mosquito moth mouse
mule muskox muskrat mussel narwhal newt nightingale ocelot octopus okapi opossum orangutan orca
oriole oryx osprey ostrich otter owl ox oyster panda pangolin panther parakeet parrot partridge
peacock pelican penguin perch pheasant pig pigeon piglet pika pike piranha platypus polar-bear
polecat pony poodle porcupine porpoise possum prairie-dog prawn pufferfish puffin pug puma puppy
python quail quokka rabbit raccoon ram rat rattlesnake raven ray red-panda reindeer rhea rhino
rhinoceros roach roadrunner robin rook rooster salamander salmon sardine scallop scorpion sea-lion
sea-turtle sea-urchin seagull seahorse seal shark sheep shrew shrimp silkworm skink skunk sloth
slug snail snake snipe snow-leopard sow sparrow spider sponge squid squirrel stag starfish starling
stingray stoat stork sturgeon swallow swan swift swordfish tadpole tapir tarantula termite tern
terrapin terrier thrush tick tiger toad tortoise toucan trout tuna turkey turtle urchin viper vole
vulture wallaby walrus warbler warthog wasp weasel weevil whale wildcat wildebeest wolf wolverine
wombat woodchuck woodpecker worm wren yak zebra zebu
