accordion alphorn autoharp bagpipe bagpipes balalaika banjo baritone bass bass-drum bass-guitar
bassoon bell bongo bouzouki bugle calliope carillon castanets celesta cello chime chimes cittern
clarinet claves clavichord concertina conch conga cor-anglais cornet cowbell cymbal didgeridoo
djembe dobro double-bass drum drum-kit drums dulcimer electric-guitar erhu euphonium fiddle fife
flugelhorn flute french-horn glockenspiel gong grand-piano guiro guitar handbell harmonica
harmonium harp harpsichord hi-hat horn hurdy-gurdy kalimba kazoo kettledrum keyboard keytar koto
lute lyre mandolin maraca maracas marimba melodica oboe ocarina organ oud panpipes piano piccolo
pipa pipe rattle recorder sackbut sax saxophone shaker shamisen shofar sitar snare snare-drum
sousaphone spinet spoons steel-drum synth synthesizer tabla taiko tambourine theremin timpani
tin-whistle tom-tom triangle trombone trumpet tuba uke ukulele vibraphone viol viola violin voice
vuvuzela washboard whistle woodblock xylophone zither
