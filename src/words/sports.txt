aerobics aikido angling archery athletics backgammon badminton baseball basketball biathlon
billiards bingo blackjack bobsled bobsleigh bocce boggle bouldering boules bowling bowls boxing
bridge canasta canoeing caving charades checkers cheerleading chess climbing clue craps cribbage
cricket croquet curling cycling dance dancing darts decathlon dice discus diving dodgeball dominoes
draughts dressage euchre fencing fishing foosball football frisbee futsal gin-rummy go golf
gymnastics handball hangman hearts heptathlon hide-and-seek high-jump hiking hockey hopscotch
horseshoes hunting hurdles hurling ice-hockey ice-skating jacks javelin jenga jogging judo jujitsu
kabaddi karate karting kayaking kendo kickball kickboxing kung-fu lacrosse leapfrog long-jump ludo
luge mahjong mancala marathon marbles monopoly motocross netball orienteering padel paintball
parkour pentathlon pickleball pinball ping-pong poker pole-vault polo pool quoits racing
racquetball rafting relay riding risk rodeo roulette rounders rowing rugby rummy running sailing
scrabble shogi shooting shot-put shuffleboard skateboarding skating skeleton skiing skipping
skittles skydiving slalom sledding snap snooker snorkeling snowboarding soccer softball solitaire
spades sprint sprinting squash sudoku sumo surfing swimming table-tennis taekwondo tag tennis
tetris tic-tac-toe tiddlywinks track trampoline triathlon tug-of-war twister uno volleyball walking
water-polo weightlifting whist windsurfing wrestling wushu yachting yahtzee yoga
