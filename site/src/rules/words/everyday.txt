ABIDE ABLE ABOUT ABOVE ACE ACHE ACID ACORN ACRE ACT ACTOR ACUTE ADAPT ADD ADMIT ADOPT ADORE ADULT
AFTER AGAIN AGE AGENT AGILE AGLOW AGO AGREE AHEAD AID AIDE AIM AIR AISLE ALARM ALBUM ALERT ALIEN
ALIGN ALIKE ALIVE ALL ALLEY ALLOW ALLY ALMOST ALOFT ALONE ALONG ALOUD ALSO ALTAR ALTER AMAZE AMBER
AMEND AMONG AMPLE AMUSE AND ANGEL ANGER ANGLE ANGRY ANIMAL ANKLE ANNOY ANSWER ANT ANTHEM ANY APART
APE APPLE APPLY APRON ARC ARCH ARE AREA ARENA ARGUE ARID ARISE ARM ARMY AROMA AROSE ARRAY ARROW ART
ARTIST ASH ASIDE ASK ASSET ATE ATLAS ATOM ATTIC AUNT AURA AUTO AUTUMN AVERT AVOID AWAIT AWAKE AWARD
AWARE AWAY AWFUL AXE AXLE
BABY BACK BACON BAD BADGE BAG BAGEL BAIL BAIT BAKE BAKER BALD BALE BALL BAN BANANA BAND BANG BANK
BAR BARE BARGE BARK BARN BARON BASE BASIC BASIL BASIN BASK BASKET BASS BASTE BAT BATCH BATH BATHE
BATON BAY BEACH BEACON BEAD BEAK BEAM BEAN BEAR BEARD BEAST BEAT BED BEE BEEN BEEP BEER BEET BEFORE
BEG BEGAN BEGIN BEING BELCH BELL BELLY BELOW BELT BENCH BEND BENT BERRY BEST BIB BIG BIKE BILL BIN
BIND BIRCH BIRD BIRTH BISON BIT BITE BLACK BLADE BLAME BLAND BLANK BLAST BLAZE BLEAK BLEAT BLEED
BLEND BLESS BLEW BLIND BLINK BLISS BLOB BLOCK BLOOD BLOOM BLOT BLOW BLUE BLUNT BLUSH BOAR BOARD
BOAST BOAT BOB BODY BOIL BOLD BOLT BOND BONE BONUS BOOK BOOM BOOST BOOT BORE BORN BOSS BOTH BOTTLE
BOUND BOW BOWL BOX BOY BRACE BRAG BRAID BRAIN BRAKE BRANCH BRAND BRASS BRAT BRAVE BREAD BREAK BREATH
BRED BREED BREEZE BREW BRICK BRIDE BRIDGE BRIEF BRIGHT BRIM BRINE BRING BRISK BROAD BROKE BROOK
BROOM BROW BROWN BRUSH BUCK BUD BUG BUILD BUILT BULB BULL BUMP BUN BUNCH BUNK BURN BURST BURY BUS
BUSH BUSY BUT BUTTER BUTTON BUZZ
CAB CABIN CABLE CADET CAFE CAGE CAKE CALF CALL CALM CAME CAMEL CAMERA CAMP CAN CANAL CANDLE CANDY
CANE CANOE CANYON CAP CAPE CAR CARD CARE CARP CARPET CARROT CARRY CART CARVE CASE CASH CAST CASTLE
CAT CATCH CATTLE CAUSE CAVE CEASE CEDAR CELL CELLAR CELLO CENT CEREAL CHAIN CHAIR CHALK CHANGE CHANT
CHAP CHARM CHART CHASE CHAT CHEAP CHEAT CHECK CHEEK CHEER CHEESE CHEF CHERRY CHESS CHEST CHEW CHICK
CHIEF CHILD CHILL CHIME CHIN CHIP CHIRP CHOIR CHOP CHORD CHORE CHOSE CHUNK CIDER CIRCLE CITE CITY
CLAD CLAIM CLAM CLAMP CLAN CLAP CLASH CLASP CLASS CLAW CLAY CLEAN CLEAR CLERK CLEVER CLICK CLIFF
CLIMB CLING CLIP CLOAK CLOCK CLOG CLOSE CLOSET CLOTH CLOUD CLOVE CLOWN CLUB CLUE COACH COAL COAST
COAT COBRA COCOA COD CODE COFFEE COG COIL COIN COLD COLT COMB COME COMET CONE COOK COOKIE COOL COPE
COPY CORAL CORD CORE CORK CORN CORNER COST COT COTTON COUCH COULD COUNT COURSE COURT COVE COVER COW
COY CRAB CRACK CRADLE CRAFT CRAM CRANE CRASH CRATE CRATER CRAVE CRAWL CREAK CREAM CREDIT CREEK CREEP
CREPT CREST CREW CRIB CRISP CROP CROSS CROW CROWD CROWN CRUDE CRUMB CRUSH CRUST CRY CUB CUBE CUE CUP
CURB CURE CURL CURVE CUT CUTE CYCLE
DAB DAILY DAIRY DAISY DALE DAM DAME DAMP DANCE DANCER DANGER DARE DARK DARN DART DASH DATE DAWN DAY
DEAF DEAL DEALER DEALT DEAN DEAR DECAY DECENT DECK DEED DEEP DEER DELAY DELTA DEN DENSE DENT DENY
DEPOT DEPTH DESERT DESIGN DESK DETAIL DEW DIAL DIARY DICE DID DIET DIG DIGIT DIM DIME DINE DINER
DINNER DIP DIRTY DISH DITCH DIVE DIVER DIZZY DOCK DOCTOR DODGE DOE DOES DOG DOLL DOME DONE DONOR
DOOR DOSE DOT DOUBT DOVE DOWN DOZE DOZEN DRAFT DRAG DRAGON DRAIN DRANK DRAPE DRAW DRAWN DREAD DREAM
DREAMT DRESS DREW DRIFT DRILL DRINK DRIP DRIVE DRONE DROP DROVE DROWN DRUM DRY DUCK DUE DUEL DUET
DULL DUMP DUNE DUNK DUST DUSTY DUTY DYE
EACH EAGER EAGLE EAR EARL EARLY EARN EARTH EASE EASEL EAST EASY EAT EATEN ECHO EDGE EDIT EDITOR EEL
EERIE EGG EIGHT ELBOW ELDER ELECT ELEVEN ELF ELITE ELK ELM ELSE EMBER EMIT EMPTY END ENEMY ENERGY
ENGINE ENJOY ENTER ENTRY ENVY EQUAL ERA ERASE ERODE ERR ERROR ERUPT ESCAPE ESSAY ESTATE EVADE EVE
EVEN EVENT EVER EVERY EVIL EWE EXACT EXAM EXIST EXIT EXTRA EYE
FABLE FACE FACT FADE FAIL FAINT FAIR FAIRY FAKE FALCON FALL FAME FAMILY FAN FANCY FAR FARE FARM
FARMER FAST FAT FATAL FATE FATHER FAULT FAWN FEAR FEAST FEAT FED FEE FEED FEEL FEET FELL FELT FENCE
FERN FERRY FETCH FEVER FEW FIELD FIG FIGHT FILE FILL FILM FIN FINAL FIND FINE FINGER FIR FIRE FIRM
FIRST FISH FISHY FIT FIVE FIX FLAG FLAKE FLAME FLAP FLARE FLASH FLASK FLAT FLAW FLEA FLED FLEET
FLESH FLEW FLING FLIP FLOAT FLOCK FLOOD FLOOR FLOUR FLOW FLOWER FLOWN FLUID FLUSH FLUTE FLY FOAL
FOAM FOCUS FOE FOG FOGGY FOIL FOLD FOLK FOND FONT FOOD FOOL FOOT FOR FORCE FOREST FORGE FORK FORM
FORT FORTH FORTY FOUL FOUND FOUR FOWL FOX FRAME FREE FRESH FRET FRIEND FROG FROM FRONT FROST FROWN
FROZE FRUIT FRY FUEL FULL FUME FUN FUND FUNNY FUR FUSE
GAIN GALE GAME GANG GAP GAPE GARDEN GARLIC GAS GASP GATE GAUGE GAVE GAZE GEAR GEESE GEL GEM GENIE
GENTLE GET GHOST GIANT GIFT GINGER GIRL GIVE GIVEN GLAD GLADE GLARE GLASS GLEAM GLEN GLIDE GLOBE
GLORY GLOVE GLOW GLUE GNAT GNAW GOAL GOAT GOES GOLD GOLDEN GOLF GONE GONG GOOD GOOSE GORGE GOT GOWN
GRAB GRACE GRADE GRAIN GRAND GRANT GRAPE GRAPH GRASP GRASS GRATE GRAVE GRAZE GREAT GREEN GREET GREW
GRID GRILL GRIM GRIN GRIND GRIP GROAN GROOM GROSS GROUP GROVE GROW GROWL GROWN GRUB GRUNT GUARD
GUESS GUEST GUIDE GUITAR GULF GULL GULP GUM GUSH GUST GUT GYM
HABIT HAD HAIL HAIR HALF HALL HALO HALT HAMLET HAMMER HAND HANDY HANG HAPPY HARBOR HARD HARE HARM
HARP HARSH HAS HASTE HASTY HAT HATCH HAUL HAUNT HAVE HAWK HAY HEAD HEAL HEAP HEAR HEARD HEART HEAT
HEAVE HEAVEN HEAVY HEDGE HEED HEEL HEIR HELD HELLO HELM HELMET HELP HEM HEN HER HERB HERD HERE
HERMIT HERO HERON HERS HID HIDE HIGH HIKE HILL HIM HINGE HINT HIP HIRE HIS HISS HIT HIVE HOARD HOBBY
HOG HOIST HOLD HOLE HOLY HOME HONEST HONEY HONK HONOR HOOD HOOK HOOP HOOT HOP HOPE HORN HORNET HORSE
HOSE HOST HOT HOTEL HOUND HOUR HOUSE HOVER HOW HOWL HUB HUE HUG HUGE HULL HUM HUMAN HUNG HUNT HUNTER
HURL HURRY HURT HUSH HUT HYMN
ICE ICING ICON IDEA IDEAL IDLE IDOL IGLOO ILL IMAGE IMP INCH INDEX INERT INK INLET INN INNER INSECT
INSIDE INTO ION IRATE IRON IRONY ISLAND ISLE ISSUE ITCH ITEM ITS IVORY IVY
JAB JACKET JADE JAM JAR JAW JAY JEEP JELLY JET JEWEL JOB JOG JOIN JOINT JOKE JOLLY JOLT JOT JOY
JUDGE JUG JUICE JUICY JUMP JUNGLE JURY JUST
KAYAK KEEL KEEN KEEP KEG KELP KEPT KETTLE KEY KICK KID KILN KILT KIND KING KISS KIT KITE KITTEN
KNEAD KNEE KNEEL KNEW KNIT KNOB KNOCK KNOT KNOW KNOWN KOALA
LAB LABEL LACE LACK LAD LADDER LADLE LADY LAID LAIN LAIR LAKE LAMB LAME LAMP LANCE LAND LANE LAP
LARGE LARK LASER LAST LASTED LATCH LATE LATER LAUGH LAVA LAW LAWN LAY LAYER LAZY LEAD LEADER LEAF
LEAK LEAN LEAP LEARN LEASE LEASH LEAST LEAVE LED LEDGE LEFT LEG LEGAL LEMON LEMONS LEMUR LEND LENS
LENT LESS LESSON LET LETTER LEVEL LEVER LICK LID LIE LIFE LIFT LIGHT LIKE LILAC LILY LIMB LIME LIMIT
LIMP LINE LINEN LINER LINK LION LIP LIST LISTEN LIT LITTLE LIVE LIVER LIZARD LLAMA LOAD LOAF LOAN
LOCAL LOCK LOCKET LODGE LOFT LOG LONE LONG LOOK LOOM LOOP LOOSE LOOT LORD LOSE LOSS LOST LOT LOUD
LOVE LOVER LOW LOWER LOYAL LUCK LUCKY LUMP LUNAR LUNCH LUNG LURE LURK LUSH LUTE LYRIC
MAD MADE MAGIC MAGNET MAID MAIL MAJOR MAKE MALE MALT MAN MANE MANGO MANOR MANY MAP MAPLE MARBLE
MARCH MARE MARINE MARK MARKET MARRY MARSH MASH MASK MASON MAST MASTER MAT MATCH MATE MAY MAYBE MAYOR
MAZE MEADOW MEAL MEAN MEANT MEAT MEDAL MEEK MEET MELODY MELON MELT MEMO MEN MEND MENTAL MENTOR MENU
MEOW MERCY MERE MERGE MERIT MERRY MET METAL METEOR METER MICE MILD MILE MILK MILL MIME MIND MINE
MINER MINOR MINT MINUTE MIRROR MISS MIST MISTY MITE MIX MOAN MOAT MOCK MODE MODEL MODERN MOIST MOLE
MOMENT MONEY MONK MONKEY MONTH MOOD MOON MOOR MOOSE MOP MORAL MORE MOSS MOST MOTEL MOTH MOTHER MOTOR
MOTTO MOUND MOUNT MOUSE MOUTH MOVE MOVIE MUCH MUD MUDDY MUG MULE MURAL MUSE MUSEUM MUSIC MUST MYTH
NAG NAIL NAME NAP NATION NATIVE NATURE NAVAL NEAR NEAT NECK NECTAR NEED NEEDLE NERVE NEST NET NEVER
NEW NEWS NEWT NEXT NICE NICKEL NIGHT NINE NIP NOBLE NOD NODE NOISE NOISY NONE NOOK NOON NOR NORMAL
NORTH NOSE NOT NOTE NOTICE NOUN NOVEL NOW NUDGE NUMBER NURSE NUT
OAK OAR OASIS OAT OATH OBEY OBJECT OCEAN ODD OFF OFFER OFTEN OGRE OIL OKAY OLD OLIVE OMIT ONCE ONE
ONION ONLY ONSET ONTO OOZE OPEN OPERA OPT ORAL ORANGE ORB ORBIT ORCHID ORDER ORE ORGAN OTHER OTTER
OUNCE OUR OURS OUT OUTER OVAL OVEN OVER OWE OWL OWN OWNER OYSTER
PACE PACK PACT PAD PAGE PAID PAIL PAIN PAINT PAIR PAL PALACE PALE PALM PAN PANDA PANE PANEL PANIC
PAPER PARADE PARCEL PARENT PARK PARROT PART PARTY PASS PAST PASTA PASTE PASTEL PASTRY PAT PATCH PATH
PATIO PAUSE PAVE PAW PAY PEA PEACE PEACH PEAK PEANUT PEAR PEARL PEAT PEBBLE PECAN PECK PEDAL PEEK
PEEL PEEP PEER PEG PEN PENCIL PENNY PEOPLE PEPPER PER PERCH PERSON PEST PET PETAL PHASE PHONE PHOTO
PIANO PICK PICKLE PIE PIECE PIER PIG PIGEON PILE PILL PILLOW PILOT PIN PINCH PINE PINK PINT PIPE
PIRATE PIT PITCH PITY PIXEL PIZZA PLACE PLAIN PLAN PLANE PLANET PLANK PLANT PLATE PLAY PLAZA PLEAD
PLEASE PLOD PLOT PLUCK PLUG PLUM PLUME PLUMP PLUS POCKET POD POEM POET POETRY POINT POKE POLAR POLE
POLITE POND PONY POOL POOR POP POPPY PORCH PORE PORK PORT POSE POSH POST POSTER POT POTATO POTION
POUCH POUND POUR POWER PRANK PRAWN PRAY PRESS PRICE PRIDE PRIME PRINT PRIOR PRISM PRIZE PROBE PROD
PROOF PROP PROSE PROUD PROVE PROWL PRUNE PRY PUB PUFF PULL PULSE PUMP PUN PUNCH PUP PUPIL PUPPY PURE
PURR PURSE PUSH PUT PUZZLE
QUAIL QUEEN QUEST QUEUE QUICK QUIET QUILL QUILT QUIZ QUOTE
RABBIT RACE RACK RADAR RADIO RAFT RAG RAGE RAID RAIL RAIN RAINY RAISE RAISIN RAKE RAM RAMP RAN RANCH
RANG RANGE RANK RANT RAP RAPID RARE RAT RATE RATHER RATIO RAVEN RAW RAY REACH REACT READ READER
READY REAL REALM REAP REAR REASON REBEL RECENT RECORD RED REED REEF REEL REFER REGAL REIGN REIN
RELAX RELAY RELIC RELY REMOTE RENEW RENT REPAIR REPEAT REPLY RESET REST RESULT RETAIL RETURN RHINO
RHYME RIB RIBBON RICE RICH RIDDLE RIDE RIDER RIDGE RIFT RIG RIGHT RIGID RIM RIND RING RINK RINSE
RIOT RIP RIPE RISE RISEN RISK RITE RIVAL RIVER ROAD ROAM ROAR ROAST ROBE ROBIN ROBOT ROCK ROCKET
ROCKY ROD RODE RODEO ROLE ROLL ROOF ROOK ROOM ROOMY ROOT ROPE ROSE ROSY ROT ROUGH ROUND ROUTE ROVER
ROW ROYAL RUB RUBY RUDE RUG RUIN RULE RULER RUN RUNG RURAL RUSH RUST RUSTY RUT RYE
SACK SAD SADDLE SAFE SAG SAGA SAGE SAID SAIL SAILOR SAINT SALAD SALE SALMON SALON SALT SALTY SAME
SAND SANDAL SANDY SANE SANG SANK SAP SAT SATIN SAUCE SAUCER SAVE SAW SAY SCALE SCAN SCAR SCARE SCARF
SCENE SCENT SCHOOL SCOLD SCONE SCOOP SCORE SCOUT SCRAP SCREW SCRUB SEA SEAL SEAM SEASON SEAT SECOND
SECRET SEE SEED SEEK SEEM SEEN SEIZE SELF SELL SEND SENIOR SENSE SENT SERVE SET SEVEN SEW SHACK
SHADE SHADY SHAKE SHALL SHAPE SHARE SHARK SHARP SHAVE SHAWL SHE SHED SHEEP SHEER SHEET SHELF SHELL
SHIFT SHIN SHINE SHINY SHIP SHIRT SHOAL SHOCK SHOE SHONE SHOOT SHOP SHORE SHORT SHOT SHOUT SHOW
SHRUB SHRUG SHUT SHY SICK SIDE SIEGE SIFT SIGH SIGHT SIGN SILENT SILK SILKY SILL SILLY SILT SILVER
SIMPLE SIN SINCE SING SINGER SINK SIP SIREN SISTER SIT SITE SIX SIXTH SIXTY SIZE SKATE SKI SKID
SKILL SKIM SKIN SKIP SKIRT SKULL SKY SLAB SLAM SLANT SLAP SLATE SLED SLEEK SLEEP SLEET SLEEVE SLEPT
SLICE SLICK SLID SLIDE SLIM SLIME SLING SLIP SLOPE SLOT SLOTH SLOW SLUG SLY SMALL SMART SMASH SMELL
SMILE SMOKE SNACK SNAIL SNAKE SNAP SNARE SNARL SNEAK SNEER SNIFF SNIP SNORE SNORT SNOUT SNOW SNOWY
SNUG SOAK SOAP SOAR SOB SOCK SOCKET SODA SOFA SOFT SOIL SOLAR SOLD SOLE SOLID SOLVE SOME SON SONAR
SONG SONNET SOON SOOT SORE SORRY SORT SOUL SOUND SOUP SOUR SOUTH SOW SOWN SPA SPACE SPADE SPAN SPARE
SPARK SPEAK SPEAR SPEED SPELL SPEND SPENT SPICE SPIDER SPIKE SPILL SPIN SPINE SPIRAL SPIRE SPIRIT
SPLASH SPLIT SPOIL SPOKE SPOON SPORT SPOT SPRAY SPREAD SPRING SPRINT SPROUT SPUN SPUR SPY SQUAD
SQUARE SQUID STABLE STACK STAFF STAG STAGE STAIN STAIR STAKE STALE STALK STALL STAMP STAND STAR
STARE STARK START STATE STATUE STAY STEAK STEAL STEAM STEED STEEL STEEP STEER STEM STEP STERN STEW
STICK STIFF STILL STING STIR STOAT STOCK STOLE STOMP STONE STOOD STOOL STOOP STOP STORE STORK STORM
STORY STOUT STOVE STRAIN STRAP STRAW STREAM STREET STRIDE STRING STRIP STRIPE STRONG STUCK STUDY
STUMP STUN STYLE SUCH SUGAR SUIT SUITE SUM SUMMER SUN SUNG SUNK SUNNY SUNSET SUPER SUPPER SURE SURF
SWAMP SWAN SWAP SWARM SWAY SWEAR SWEAT SWEEP SWEET SWELL SWEPT SWIFT SWIM SWING SWIRL SWOOP SWORD
SWORE SYRUP
TAB TABLE TAG TAIL TAILOR TAKE TAKEN TALE TALENT TALK TALL TALON TAME TAN TANK TAP TAPE TAR TART
TASK TASTE TASTY TAUT TAX TEA TEACH TEAL TEAM TEAPOT TEAR TEASE TEE TEEN TEETH TELL TEMPLE TEMPO
TEMPT TEN TEND TENNIS TENOR TENSE TENT TENTH TERM TEST TEXT THAN THANK THAT THAW THE THEIR THEM
THEME THEN THERE THESE THEY THICK THIEF THIN THING THINK THIRD THIS THORN THOSE THREAD THREE THREW
THROAT THRONE THROW THUMB THUS TIARA TICK TICKET TIDAL TIDE TIDY TIE TIER TIGER TIGHT TILE TILT
TIMBER TIME TIMER TIMID TIN TINSEL TINT TINY TIP TIRE TIRED TITLE TOAD TOAST TODAY TOE TOGA TOIL
TOILET TOKEN TOLD TOLL TOMATO TOMB TON TONE TONIC TOO TOOK TOOL TOOTH TOP TOPIC TORCH TORE TORN TOSS
TOT TOTAL TOTEM TOUCH TOUGH TOUR TOW TOWEL TOWER TOWN TOY TRACE TRACK TRADE TRAIL TRAIN TRAIT TRAP
TRAVEL TRAY TREAD TREAT TREE TREND TRIAL TRIBE TRICK TRIM TRIO TRIP TROLL TROOP TROT TROUT TRUCE
TRUCK TRUE TRUNK TRUST TRUTH TRY TUB TUBA TUBE TUCK TUG TULIP TUNA TUNE TUNER TUNNEL TURN TURNIP
TURTLE TUSK TUTOR TWIG TWIN TWINE TWIRL TWIST TWO TYPE
UGLY UNCLE UNDER UNDO UNION UNIT UNITE UNTIE UNTIL UPON UPPER UPSET URBAN URGE URN USE USER USHER
USUAL UTTER
VAIN VALE VALID VALLEY VALUE VAN VANE VARY VASE VAST VAT VAULT VEER VEIL VEIN VELVET VENT VERB VERSE
VERY VEST VET VIDEO VIEW VILE VILLA VINE VIOLA VIOLET VIOLIN VIPER VISIT VITAL VIVID VOICE VOTE VOW
VOWEL
WADE WAFER WAG WAGE WAGON WAIL WAIST WAIT WAKE WALK WALL WALNUT WALTZ WAND WANDER WANT WARD WARM
WARN WAS WASH WASP WASTE WATCH WATER WAVE WAX WAY WEAK WEAR WEARY WEASEL WEAVE WEB WED WEDGE WEED
WEEK WEIGH WEIRD WELL WENT WEPT WERE WEST WET WHALE WHAT WHEAT WHEEL WHEN WHERE WHICH WHILE WHIP
WHIRL WHISK WHITE WHO WHOLE WHOM WHOSE WHY WICK WIDE WIDTH WIFE WIG WILD WILT WILY WIN WIND WINDOW
WINDY WINE WING WINK WINTER WIPE WIRE WISDOM WISE WISH WIT WITCH WITH WIZARD WOKE WOLF WOMAN WOMEN
WON WONDER WOOD WOOL WORD WORE WORK WORLD WORM WORN WORRY WORSE WORST WORTH WOULD WOUND WOVEN WRAP
WRECK WREN WRIST WRITE WRONG WROTE
YACHT YAK YAM YANK YARD YARN YAWN YEAR YEARN YEAST YELL YELLOW YES YET YIELD YOLK YOU YOUNG YOUR
YOUTH
ZAP ZEBRA ZERO ZEST ZINC ZIP ZONE ZOO ZOOM
