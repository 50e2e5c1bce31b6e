ABLE ABOUT ABOVE ACCEPT ACROSS ACT ACTION ACTIVE ACTUAL ADD ADMIT ADULT AFRAID AFTER AGAIN AGE
AGENCY AGENT AGO AGREE AHEAD AIR ALL ALLOW ALMOST ALONE ALONG ALSO ALWAYS AMONG AMOUNT AND ANGRY
ANIMAL ANSWER ANY ANYONE ANYWAY APPEAR APPLE APPLY ARE AREA ARGUE ARM ARMY AROUND ARRIVE ART ARTIST
ASK ATTACK AUTHOR AVOID AWARE AWAY BABY BACK BACKUP BAD BAG BALL BAND BANK BAR BASE BASIC BATTLE
BEACH BEAR BEAT BEAUTY BECAME BECOME BED BEEF BEEN BEER BEFORE BEGAN BEGIN BEHIND BEING BELIEF BELL
BELOW BEST BETTER BEYOND BIG BILL BIRD BIRTH BIT BLACK BLOCK BLOOD BLOW BLUE BOARD BOAT BODY BONE
BOOK BORDER BORN BOTH BOTTLE BOTTOM BOUGHT BOX BOY BRAIN BRANCH BREAD BREAK BRIDGE BRIGHT BRING
BROAD BROKE BROKEN BROWN BUDGET BUILD BUILT BURN BUS BUSY BUT BUY CAKE CALL CALLED CAME CAMERA CAMP
CAN CANNOT CAR CARD CARE CAREER CARRY CASE CASH CAT CATCH CAUGHT CAUSE CELL CENTER CHAIR CHANCE
CHANGE CHARGE CHEAP CHECK CHEST CHIEF CHILD CHOICE CHOOSE CHURCH CIRCLE CITY CIVIL CLAIM CLASS CLEAN
CLEAR CLIMB CLOCK CLOSE CLOSED CLOUD CLUB COACH COAST COAT COFFEE COLD COLOR COME COMING COMMON COOK
COOL COPY CORN CORNER COST COULD COUNT COUNTY COUPLE COURSE COURT COVER CREAM CREATE CRIME CROSS
CROWD CUP CUT DAD DADDY DAILY DANCE DANGER DARK DATA DATE DAY DEAD DEAL DEAR DEATH DECADE DECIDE
DEEP DEGREE DEMAND DESIGN DESK DETAIL DID DIE DINNER DIRECT DOCTOR DOES DOG DOLLAR DONE DOOR DOUBLE
DOUBT DOWN DOZEN DRAW DRAWER DREAM DRESS DREW DRINK DRIVE DRIVER DROP DRUG DRY DUE DUG DUMB DURING
DUST DUTY EACH EAR EARLY EARN EARTH EASILY EAST EASY EAT EDGE EFFECT EFFORT EGG EIGHT EITHER ELSE
EMPTY END ENEMY ENERGY ENJOY ENOUGH ENTER ENTIRE EQUAL ERROR ESCAPE EVEN EVENT EVER EVERY EXCEPT
EXIST EXPECT EXPERT EXTRA EYE FACE FACT FACTOR FAIL FAIR FAITH FALL FALSE FAMILY FAMOUS FAR FARM
FAST FAT FATHER FEAR FEED FEEL FEET FELL FELLOW FELT FEMALE FEW FEWEST FIELD FIFTY FIGHT FIGURE FILE
FILL FILM FINAL FIND FINE FINGER FINISH FIRE FIRM FIRST FISH FIST FIT FIVE FLAT FLOOR FLOW FLOWER
FLY FOCUS FOLLOW FOOD FOOT FOR FORCE FOREST FORGET FORM FORMER FOUND FOUR FRAME FREE FRESH FRIEND
FROM FRONT FRUIT FULL FUN FUND FUNNY FUTURE GAME GARDEN GAS GAVE GET GIFT GIRL GIVE GIVEN GLAD GLASS
GLOBAL GOAL GOD GOES GOING GOLD GONE GOOD GRAND GRASS GRAY GREAT GREED GREEN GREW GROUND GROUP GROW
GROWN GROWTH GUARD GUESS GUEST GUN GUY HAD HAIR HALF HALL HAND HANG HAPPEN HAPPY HARD HARDLY HAS HAT
HATE HAVE HEAD HEALTH HEAR HEARD HEART HEAT HEAVY HEIGHT HELD HELP HELPED HER HERE HIGH HILL HIM HIS
HIT HOLD HOLE HOME HOPE HORSE HOT HOTEL HOUR HOUSE HOW HUGE HUMAN HUNG HURT ICE IDEA ILL IMAGE INCH
INCOME INDEED INSIDE INTO IRON ISLAND ISSUE ITEM ITS ITSELF JACK JOB JOIN JUDGE JUMP JUST KEEP KEPT
KEY KID KILL KIND KING KNEE KNEW KNIFE KNOW KNOWN LACK LADY LAID LAKE LAND LARGE LAST LATE LATER
LAUGH LAW LAWYER LAY LEAD LEADER LEARN LEAST LEAVE LED LEFT LEG LEGAL LENGTH LESS LET LETTER LEVEL
LIE LIFE LIFT LIGHT LIKE LIKELY LIMIT LINE LIP LIST LISTEN LITTLE LIVE LIVING LOCAL LOGIC LONG LOOK
LOOKED LORD LOSE LOSS LOST LOT LOUD LOVE LOW LOWER LUCKY LUNCH MADE MAGIC MAIL MAIN MAJOR MAKE
MAKEUP MAKING MALE MAN MANAGE MANNER MANY MAP MARK MARKET MASS MATCH MATTER MAY MAYBE MEAL MEAN
MEANT MEAT MEDIA MEET MEMBER MEMORY MEN MET METAL METHOD MIDDLE MIGHT MILE MILK MIND MINE MINUTE
MISS MIX MODEL MODERN MOM MOMENT MONEY MONTH MOON MORE MOST MOTHER MOUTH MOVE MOVIE MOVING MUCH
MUSIC MUST MYSELF NAME NATION NATURE NEAR NEARLY NECK NEED NEEDED NEVER NEW NEWS NEXT NICE NIGHT
NINE NOBODY NOISE NONE NOR NORMAL NORTH NOSE NOT NOTE NOTICE NOVEL NOW NUMBER NURSE OBJECT OCCUR
OCEAN OFF OFFER OFFICE OFTEN OIL OLD ONCE ONE ONLY ONTO OPEN OPTION ORANGE ORDER OTHER OUR OUT OVER
OWN OWNER PAGE PAID PAIN PAIR PAPER PARENT PARK PART PARTY PASS PAST PATH PAY PEACE PEN PEOPLE PER
PERIOD PERSON PHONE PHOTO PICK PIE PIECE PLACE PLAIN PLAN PLANE PLANET PLANT PLATE PLAY PLAYER
PLEASE PLENTY PLUS POCKET POINT POLICE POLICY POOL POOR POP POST POUND POWER PRESS PRETTY PRICE
PRIDE PRISON PROVE PUBLIC PULL PUSH PUT QUEEN QUICK QUIET QUITE RACE RADIO RAIN RAISE RAN RANGE RATE
RATHER REACH READ READY REAL REALLY REASON RECENT RECORD RED REDUCE REGION REMAIN REMOVE REPORT REST
RESULT RETURN REVIEW RICH RIDE RIGHT RING RISE RISK RISKY RIVER ROAD ROCK ROLE ROLL ROOF ROOM ROSE
ROUGH ROUND RULE RUN SAFE SAFETY SAID SALE SALT SAME SAND SAT SAVE SAW SAY SCALE SCENE SCHOOL SCORE
SCREEN SEA SEARCH SEASON SEAT SECOND SECRET SEE SEEK SEEM SEEMED SEEN SELL SEND SENIOR SENSE SENT
SERIES SERVE SET SEVEN SEX SHAKE SHALL SHAPE SHARE SHARP SHE SHEET SHIP SHIRT SHOE SHOOT SHOP SHORT
SHOT SHOULD SHOW SHOWED SHOWN SHUT SICK SIDE SIGHT SIGN SILVER SIMPLE SIMPLY SINCE SING SINGLE SIR
SISTER SIT SIX SIZE SKILL SKIN SKY SLANG SLEEP SLOW SMALL SMELL SMILE SNOW SOCIAL SOFT SOIL SOLD
SOME SON SONG SOON SORRY SORT SOUND SOURCE SOUTH SPACE SPEAK SPEECH SPEED SPEND SPENT SPIRIT SPORT
SPREAD SPRING SQUARE STAFF STAGE STAND STAR START STATE STAY STEP STICK STILL STOCK STONE STOOD STOP
STORE STORY STREET STRONG STUDY STUFF STYLE SUCH SUGAR SUIT SUMMER SUN SUPPLY SURE SWEET SYSTEM
TABLE TAKE TAKEN TALK TALL TASK TASTE TAX TEA TEACH TEAM TEETH TELL TEN TERM TEST TEXT THAN THANK
THAT THE THEIR THEM THEN THEORY THERE THESE THEY THICK THIN THING THINK THIRD THIRTY THIS THOSE
THOUGH THREE THREW THROW THUS TIE TILL TIME TINY TIRED TITLE TODAY TOLD TONE TOO TOOK TOOL TOP TOTAL
TOUCH TOUGH TOWARD TOWN TRADE TRAIN TRAVEL TREAT TREE TRIAL TRIED TRIP TRUCK TRUE TRUST TRUTH TRY
TURN TURNED TWELVE TWENTY TWICE TWO TYPE UNCLE UNDER UNION UNIT UNLESS UNTIL UPON UPPER USE USED
USEFUL USER USUAL VALLEY VALUE VERY VIDEO VIEW VISIT VOICE VOTE WAIT WALK WALL WANT WANTED WAR WARM
WAS WASH WASTE WATCH WATER WAVE WAY WEAR WEEK WEIGHT WELL WENT WERE WEST WET WHAT WHEEL WHEN WHERE
WHICH WHILE WHITE WHO WHOLE WHOM WHOSE WHY WIDE WIFE WILD WILL WIN WIND WINDOW WINE WINTER WISH WITH
WITHIN WOMAN WOMEN WON WONDER WOOD WORD WORE WORK WORKER WORLD WORRY WORSE WORTH WOULD WRITE WRITER
WRONG WROTE YARD YEAR YELLOW YES YET YOU YOUNG YOUR YOUTH ZERO
