// The built-in vocabulary: the customers and their themes, and the old signs that they trade in.
import ./vocabulary { Theme, Vocabulary }
import ./word { Word }

pub const built_in = Vocabulary { themes, old_signs }

fn word_list(text: Str) -> List<Word> { text.words().map(each => Word(each)) }

const old_signs = word_list("""
  BAR SPA PUB OPEN SALE CAFE DELI EATS EXIT FUEL BANK KEYS TOYS CASH MART CABS MOTEL HOTEL
  DINER BOOKS SHOES LOANS PIZZA GRILL ROOMS RADIO VIDEO TACOS TIRES SALON LOTTO DRUGS BAGELS
  BARBER LIQUOR TATTOO CASINO CINEMA GARAGE TAILOR BAKERY MARKET LOUNGE TAVERN ARCADE CLOSED
  CIGARS REPAIR VACANCY LAUNDRY PARKING GROCERY FLORIST DANCING RECORDS DENTIST
  """)

const themes: List<Theme> = [
  Theme {
    name: "the sea",
    customer: "Captain Odile",
    request: "My chowder house needs a word from the sea.",
    words: word_list("""
      ANCHOR ATOLL BAY BEACH BOAT BRINE BUOY CAPTAIN CLAM COAST COD COMPASS CORAL COVE CRAB
      CURRENT DECK DOCK DOLPHIN DUNE EEL FERRY FISH FJORD FOAM GULL HARBOR HULL ISLAND JETTY KELP
      KRAKEN LAGOON LIFEBOAT LOBSTER MAST MERMAID MUSSEL OAR OCEAN OCTOPUS OYSTER PEARL PIER
      PIRATE PORT REEF SAIL SAILOR SEAWEED SHARK SHELL SHIP SHIPWRECK SHORE SHRIMP SQUID STARFISH
      SURF TIDE TRAWLER VOYAGE WALRUS WAVE WHALE YACHT
      """),
  },
  Theme {
    name: "sweet things",
    customer: "Auntie Bao",
    request: "Something sweet to hang over my bakery, dear.",
    words: word_list("""
      BAKLAVA BISCUIT BONBON BRITTLE BROWNIE BUN BUTTER CAKE CANDY CANNOLI CARAMEL CHOCOLATE
      CHURRO CINNAMON COBBLER COCOA COOKIE CREAM CREPE CRUMBLE CUPCAKE CUSTARD DONUT ECLAIR FLAN
      FONDANT FROSTING FUDGE GANACHE GELATO GLAZE GUMDROP HONEY ICING JAM JELLY LOLLIPOP MACARON
      MAPLE MARZIPAN MERINGUE MINT MOCHI MOUSSE MUFFIN NOUGAT PANCAKE PASTRY PAVLOVA PIE PRALINE
      PUDDING SCONE SORBET STRUDEL SUGAR SUNDAE SYRUP TAFFY TART TOFFEE TREACLE TRIFLE TRUFFLE
      VANILLA WAFER WAFFLE
      """),
  },
  Theme {
    name: "space",
    customer: "Dr. Okonkwo",
    request: "The planetarium wants a word from outer space.",
    words: word_list("""
      ALIEN APOLLO ASTEROID ASTRONAUT AURORA CAPSULE COMET CORONA COSMIC COSMOS CRATER DWARF EARTH
      ECLIPSE EQUINOX FLARE GALAXY GRAVITY HALO JUPITER LANDER LAUNCH LUNAR MARS MARTIAN MERCURY
      METEOR MISSION MODULE MOON NEBULA NEPTUNE NOVA ORBIT ORION PARSEC PHOTON PLANET PLUTO
      POLARIS PROBE PULSAR QUASAR RING ROCKET ROVER SATELLITE SATURN SHUTTLE SIRIUS SKY SOLAR
      SPUTNIK STAR STARDUST SUN TELESCOPE TITAN UFO UNIVERSE VACUUM VEGA VENUS VOID VOYAGER WARP
      ZENITH ZODIAC
      """),
  },
  Theme {
    name: "music",
    customer: "Slim Delgado",
    request: "Give my basement club a word with music in it.",
    words: word_list("""
      ALBUM ALTO ANTHEM ARIA BALLAD BAND BANJO BASS BEAT BEBOP BLUES BONGO BOOGIE BRASS CELLO
      CHOIR CHORD CHORUS CLARINET CONCERT CYMBAL DISCO DRUM DUET ENCORE FIDDLE FLUTE FOLK FUNK GIG
      GONG GROOVE GUITAR HARMONY HARP HORN HYMN JAZZ JIVE JUKEBOX KAZOO LYRIC MAMBO MELODY OBOE
      OPERA ORGAN PIANO POLKA QUARTET RHYTHM RIFF ROCK SALSA SAX SOLO SONG SOUL SWING TANGO TEMPO
      TROMBONE TRUMPET TUBA VINYL VIOLIN WALTZ
      """),
  },
  Theme {
    name: "the garden",
    customer: "Mrs. Thistle",
    request: "A word from the garden, for my flower stall.",
    words: word_list("""
      ACORN ARBOR ASTER AZALEA BLOOM BLOSSOM BOUQUET BUD BULB CACTUS CLOVER COMPOST CROCUS
      DAFFODIL DAHLIA DAISY ELM FERN FLOWER FOXGLOVE GRASS HEDGE HERB HOLLY HOSE IRIS IVY JASMINE
      LAVENDER LAWN LEAF LILAC LILY LOTUS MARIGOLD MEADOW MOSS MULCH OAK ORCHARD ORCHID PANSY
      PEONY PETAL POLLEN POND POPPY RAKE ROOT ROSE SEED SHRUB SOIL SPADE SPROUT STEM THORN TRELLIS
      TROWEL TULIP TWIG VINE VIOLET WEED WILLOW YARROW ZINNIA
      """),
  },
  Theme {
    name: "animals",
    customer: "Ravi the vet",
    request: "Any animal will do for the surgery door.",
    words: word_list("""
      ALPACA ANT BADGER BAT BEAR BEAVER BISON BUFFALO CAMEL CAT CHEETAH CHIPMUNK COBRA COW COYOTE
      CROW DEER DOG DONKEY DUCK EAGLE ELEPHANT ELK FALCON FERRET FLAMINGO FOX FROG GECKO GIRAFFE
      GOAT GOOSE GORILLA HAWK HEDGEHOG HIPPO HORSE JAGUAR KANGAROO KIWI KOALA LEMUR LION LIZARD
      LLAMA LYNX MOLE MONKEY MOOSE OTTER OWL PANDA PARROT PENGUIN PIG RABBIT RAVEN RHINO SLOTH
      SWAN TIGER TOAD TURTLE WOLF WOMBAT YAK ZEBRA
      """),
  },
  Theme {
    name: "weather",
    customer: "Mr. Pluvio",
    request: "I sell umbrellas. Remind them of the weather.",
    words: word_list("""
      BALMY BLIZZARD BOLT BREEZE CHILL CLIMATE CLOUD COLD CYCLONE DAMP DELUGE DEW DOWNPOUR DRIZZLE
      DROUGHT DRY FLOOD FLURRY FOG FORECAST FREEZE FROST GALE GLOOM GUST HAIL HAZE HEAT HEATWAVE
      HOT HUMID HURRICANE ICE ICICLE LIGHTNING MILD MIST MONSOON MUGGY OVERCAST PUDDLE RAIN
      RAINBOW SHOWER SLEET SLUSH SMOG SNOW SNOWFLAKE SQUALL STORM SULTRY SUNNY SUNSHINE TEMPEST
      THAW THUNDER TORNADO TWISTER TYPHOON VAPOR WARM WET WIND ZEPHYR
      """),
  },
  Theme {
    name: "magic",
    customer: "Madame Zora",
    request: "I foresee a word of magic above my parlor.",
    words: word_list("""
      ALCHEMY AMULET AURA BROOM CAULDRON CHARM CONJURE COVEN CRYSTAL CURSE DESTINY DRAGON DREAM
      DRUID ELF ELIXIR ENCHANT FAIRY FATE FORTUNE GENIE GHOST GHOUL GNOME GOBLIN GOLEM GRIFFIN HEX
      ILLUSION IMP JINX LUCK MAGE MIRROR MYSTIC OCCULT OGRE OMEN ORACLE ORB PHANTOM PHOENIX PIXIE
      POTION RIDDLE RITUAL RUNE SCROLL SEANCE SORCERY SPELL SPHINX SPIRIT TALISMAN TAROT TRANCE
      TRICK TROLL UNICORN VANISH VISION WAND WARLOCK WISH WITCH WIZARD
      """),
  },
  Theme {
    name: "drinks",
    customer: "Big Lou",
    request: "Name a drink. Make the whole street thirsty.",
    words: word_list("""
      ALE BEER BITTERS BOURBON BRANDY BREW CAVA CHAI CHAMPAGNE CIDER CLARET COCKTAIL COFFEE COGNAC
      COLA CORDIAL DAIQUIRI DECAF EGGNOG ESPRESSO FIZZ GIMLET GIN GROG HIGHBALL JAVA JUICE JULEP
      KEFIR LAGER LASSI LATTE LEMONADE MALT MARTINI MATCHA MEAD MERLOT MILK MOCHA MOJITO NECTAR
      NEGRONI NIGHTCAP OOLONG OUZO POP PUNCH RUM RYE SAKE SANGRIA SCOTCH SELTZER SHAKE SHANDY
      SHERRY SMOOTHIE SODA STOUT TEA TEQUILA TODDY TONIC VODKA WATER WHISKEY WINE
      """),
  },
  Theme {
    name: "clothes",
    customer: "Monsieur Yves",
    request: "Something to wear, darling, for my boutique.",
    words: word_list("""
      ANORAK APRON BELT BERET BIKINI BLAZER BLOUSE BONNET BOOT BOWLER BUTTON CAP CAPE CARDIGAN
      CLOAK CLOG COAT COLLAR CORSET CRAVAT CUFF DENIM DRESS FEDORA GLOVE GOWN HAT HOOD HOODIE
      JACKET JEANS JERSEY KILT KIMONO LACE LEGGINGS LOAFER MITTEN NECKTIE OVERALLS PAJAMAS PARKA
      POCKET PONCHO RAINCOAT ROBE SANDAL SARI SARONG SASH SCARF SHAWL SHIRT SHORTS SILK SKIRT
      SLIPPER SNEAKER SOCK SUIT SWEATER TIE TOGA TUNIC TURBAN TUXEDO VEIL VEST WAISTCOAT ZIPPER
      """),
  },
  Theme {
    name: "fruit and veg",
    customer: "Farmer June",
    request: "Fruit or vegetable, so long as it's fresh.",
    words: word_list("""
      APPLE APRICOT ARTICHOKE AVOCADO BANANA BEAN BEET BERRY BROCCOLI CABBAGE CARROT CELERY CHARD
      CHERRY CHILI CHIVE CITRUS COCONUT CORN CRESS CUCUMBER DATE EGGPLANT ENDIVE FENNEL FIG GARLIC
      GINGER GOURD GRAPE GUAVA KALE KIWI KUMQUAT LEEK LEMON LETTUCE LIME LYCHEE MANGO MELON
      MUSHROOM OKRA OLIVE ONION ORANGE PAPAYA PARSNIP PEA PEACH PEAR PEPPER PINEAPPLE PLUM POTATO
      PUMPKIN QUINCE RADISH RHUBARB SHALLOT SPINACH SQUASH TOMATO TURNIP YAM ZUCCHINI
      """),
  },
  Theme {
    name: "games",
    customer: "Pinball Pia",
    request: "My arcade needs a word from games or sport!",
    words: word_list("""
      ACE ARCHERY BALL BASEBALL BINGO BONUS BOWLING BOXING CARDS CHAMPION CHECKERS CHESS CRICKET
      CROQUET DARTS DERBY DICE DOMINO FENCING GOAL GOLF HOCKEY HOOP HOPSCOTCH JACKPOT JIGSAW JOKER
      JOYSTICK JUDO KARATE KITE LEVEL LUDO MAHJONG MARBLES MATCH MAZE MEDAL PAWN PINBALL PLAYER
      POKER POLO POOL PUCK PUZZLE QUIZ RACE RACKET RALLY RELAY ROOK RUGBY RUMMY SCORE SKATE SKI
      SNOOKER SOCCER SUMO TAG TEAM TENNIS TOKEN TROPHY WIN YOYO
      """),
  },
  Theme {
    name: "travel",
    customer: "Wanda Farr",
    request: "A word to make people travel, for my agency.",
    words: word_list("""
      ABROAD AIRPORT ATLAS BACKPACK BICYCLE BORDER BUS CABIN CAMP CANOE CARAVAN CRUISE CUSTOMS
      DEPART DETOUR ESCAPE EXPLORE EXPRESS FARE FLIGHT GETAWAY GLOBE GUIDE HIGHWAY HIKE HOLIDAY
      HOSTEL JAUNT JET JOURNEY KAYAK LANDMARK LODGE LUGGAGE MAP METRO MILE NOMAD OASIS ODYSSEY
      PASSPORT PATH PILOT POSTCARD QUEST RAILWAY RESORT ROAD ROAM ROUTE SAFARI SOUVENIR STATION
      SUBWAY SUITCASE TAXI TENT TICKET TOUR TRAIL TRAIN TRAM TREK TRIP VAN VISA VISTA WANDER
      """),
  },
  Theme {
    name: "colors",
    customer: "Indigo Joe",
    request: "I mix paint. Spell me a color, any color.",
    words: word_list("""
      AMBER AQUA AUBURN AZURE BEIGE BLACK BLOND BLUE BLUSH BRONZE BROWN BUFF BURGUNDY CARMINE
      CERISE CHARCOAL CHESTNUT COBALT COPPER CORAL CRIMSON CYAN EBONY ECRU EMERALD FAWN FUCHSIA
      GOLD GRAY GREEN HAZEL INDIGO IVORY JADE KHAKI LILAC MAGENTA MAROON MAUVE MUSTARD NAVY OCHRE
      OLIVE ONYX ORANGE PEWTER PINK PUCE PURPLE RED RUBY RUSSET RUST SAFFRON SAGE SALMON SAPPHIRE
      SCARLET SEPIA SIENNA SILVER SLATE TAN TAUPE TEAL TURQUOISE UMBER VIOLET WHITE YELLOW
      """),
  },
]
