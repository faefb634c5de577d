anklet anorak apron armor ascot balaclava bandana bangle bathrobe beanie belt beret bib bikini
blazer bloomers blouse boa bodice bonnet boot bow bow-tie bowler boxers bra bracelet braces
breeches briefs brooch burka button-down caftan camisole cap cape cardigan chaps chinos choker
cloak clog coat collar corset costume cowl cravat crown cuff cufflink culottes cummerbund diaper
dress dungarees earmuffs earring fedora fez fleece flip-flop frock fur galoshes garter gauntlet
gilet girdle glasses glove goggles gown habit hat headband heels helmet hijab hood hoodie hose
jacket jeans jerkin jersey jodhpurs jumper jumpsuit kaftan kilt kimono knickers leggings leotard
loafer locket mac mask miniskirt mitt mitten moccasin muff muffler muumuu necklace necktie
nightgown nightie onesie overalls overcoat pajamas panties pants parka pendant petticoat pinafore
polo poncho pullover pump pyjamas raincoat ring robe romper ruff sandal sari sarong sash scarf
scrubs shawl shift shirt shoe shorts shrug skirt slacks slip slipper smock sneaker sock sombrero
stiletto stocking stole suit sundress sunglasses sunhat suspenders sweater sweatpants sweatshirt
swimsuit t-shirt tank-top tee thong tiara tie tights toga top top-hat tracksuit trainer trench-coat
trilby trousers trunks tunic turban turtleneck tutu tux tuxedo underpants undershirt underwear
uniform veil vest visor waders waistcoat watch wellington wetsuit wig windbreaker wrap
