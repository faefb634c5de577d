acacia alder aloe amaryllis anemone apple apple-tree ash aspen aster azalea bamboo banyan baobab
basil bay beech begonia birch bluebell bonsai box bracken bramble briar broom bulrush buttercup
cactus camellia carnation catnip cedar chamomile cherry chestnut chive chrysanthemum cilantro
clematis clover coriander cornflower cotton cowslip crocus cyclamen cypress daffodil dahlia daisy
dandelion dill dock dogwood ebony edelweiss elder elm eucalyptus fern ficus fig fir flax
forget-me-not forsythia foxglove freesia fuchsia gardenia geranium ginkgo gladiolus goldenrod gorse
grass gum hawthorn hazel heather hemlock hemp hibiscus hickory holly hollyhock honeysuckle hop
hornbeam hosta hyacinth hydrangea iris ivy jacaranda jasmine jonquil juniper kelp kudzu larch
larkspur laurel lavender lilac lily lime linden lotus lupin lupine magnolia mahogany mangrove maple
marigold marjoram mimosa mint mistletoe moss mulberry mum myrtle narcissus nasturtium nettle oak
oak-tree oleander olive orchid oregano palm palm-tree pansy papyrus parsley peony peppermint
periwinkle petunia phlox pine pine-tree pink poinsettia poplar poppy primrose privet redwood reed
rhododendron rose rosemary rowan rue rush rye sage seaweed sedge sequoia shamrock snapdragon
snowdrop spruce sumac sunflower sweet-pea sycamore tarragon teak thistle thyme tulip verbena vetch
vine violet walnut water-lily wheat willow wisteria yarrow yew yucca zinnia
