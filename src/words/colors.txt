amber amethyst apricot aqua aquamarine ash auburn azure beige black blond blonde blue blush brass
brick bronze brown buff burgundy canary caramel cardinal carmine celadon cerise cerulean champagne
charcoal chartreuse cherry chestnut chocolate cinnamon cobalt coffee copper coral cornflower cream
crimson cyan denim dun ebony ecru eggshell emerald fawn flax forest-green fuchsia garnet ginger
gold goldenrod gray green grey gunmetal hazel heliotrope honey hot-pink indigo ivory jade jet khaki
lavender lemon lilac lime magenta mahogany maroon mauve mint mocha moss mulberry mustard navy
navy-blue ocher ochre olive onyx orange orchid peach pearl periwinkle pewter pink platinum plum
puce purple raspberry red rose rouge royal-blue ruby russet rust sable saffron sage salmon sand
sapphire scarlet sepia sienna silver sky-blue slate tan tangerine taupe tawny teal terracotta topaz
turquoise ultramarine umber vermilion violet viridian wheat white wine yellow
