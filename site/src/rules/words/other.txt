AAH ABACK ABAFT ABASE ABASED ABASES ABASH ABATE ABATED ABATES ABBE ABBES ABBEY ABBEYS ABBOT ABBOTS
ABEAM ABED ABET ABETS ABHOR ABHORS ABIDED ABIDES ABLER ABLEST ABLY ABODE ABODES ABORT ABORTS ABROAD
ABSENT ABSORB ABSURD ABUSE ABUSED ABUSES ABUT ABUTS ABUZZ ABYSS ACCENT ACCEPT ACCESS ACCORD ACCUSE
ACED ACES ACHED ACHES ACHING ACHY ACIDS ACME ACNE ACORNS ACRES ACRID ACROSS ACTED ACTING ACTION
ACTIVE ACTORS ACTS ACTUAL ADAGE ADAGES ADAPTS ADDED ADDER ADDERS ADDING ADDS ADEPT ADEPTS ADHERE
ADIEU ADIOS ADJUST ADMIN ADMINS ADMIRE ADMITS ADO ADOBE ADOBES ADOPTS ADORED ADORES ADORN ADORNS
ADOS ADRIFT ADSORB ADULTS ADVENT ADVERB ADVERT ADVICE ADVISE AEGIS AERATE AERIAL AERIE AERIES AFAR
AFFAIR AFFECT AFFIX AFFORD AFIELD AFIRE AFLAME AFLOAT AFOOT AFORE AFOUL AFRAID AFT AGAPE AGAR AGATE
AGATES AGAVE AGAVES AGED AGENCY AGENDA AGENTS AGES AGHAST AGING AGOG AGONY AGREED AGREES AGUE AHA
AHEM AHOY AIDED AIDES AIDING AIDS AIL AILED AILING AILS AIMED AIMING AIMS AIRED AIRIER AIRING AIRS
AIRY AISLES AJAR AKIN ALACK ALARMS ALAS ALB ALBEIT ALBS ALBUMS ALCOVE ALDER ALDERS ALE ALEE ALERTS
ALES ALGAE ALGAL ALIAS ALIBI ALIBIS ALIENS ALIGHT ALIGNS ALIT ALLAY ALLAYS ALLEGE ALLEYS ALLIED
ALLIES ALLOT ALLOTS ALLOWS ALLOY ALLOYS ALLUDE ALLURE ALMOND ALMS ALOE ALOES ALOHA ALOHAS ALOOF ALP
ALPACA ALPHA ALPHAS ALPINE ALPS ALTARS ALTERS ALTO ALTOS ALUM ALUMS ALWAYS AMAIN AMASS AMAZED AMAZES
AMBERS AMBLE AMBLED AMBLES AMEN AMENDS AMENS AMID AMIDST AMIGO AMIGOS AMINO AMISS AMITY AMOEBA AMOK
AMORAL AMOUNT AMP AMPERE AMPLY AMPS AMULET AMUSED AMUSES ANALOG ANCHOR ANEMIA ANEW ANGELS ANGERS
ANGLED ANGLER ANGLES ANIL ANION ANIONS ANISE ANKLES ANNAL ANNEX ANNOYS ANNUAL ANNUL ANNULS ANODE
ANODES ANOINT ANON ANTE ANTES ANTI ANTIC ANTICS ANTS ANTSY ANVIL ANVILS ANYHOW ANYONE ANYWAY AORTA
AORTAS APACE APATHY APED APES APEX APHID APHIDS APIECE APING APISH APP APPEAL APPEAR APPEND APPLES
APPS APRONS APSE APSES APT APTLY AQUA ARBOR ARBORS ARCADE ARCANE ARCED ARCHED ARCHER ARCHES ARCING
ARCS ARCTIC ARDENT ARDOR ARDORS AREAL AREAS ARENAS ARGENT ARGON ARGONS ARGUED ARGUES ARIA ARIAS ARIL
ARILS ARISEN ARISES ARK ARKS ARMADA ARMED ARMFUL ARMIES ARMING ARMOR ARMORS ARMOUR ARMS AROMAS
AROUND AROUSE ARRANT ARRAYS ARREST ARRIVE ARROWS ARSON ARSONS ARTERY ARTFUL ARTS ARTSY ARTY ASCEND
ASCENT ASCOT ASCOTS ASHEN ASHES ASHORE ASHRAM ASHY ASKED ASKER ASKEW ASKING ASKS ASLEEP ASP ASPECT
ASPEN ASPENS ASPIC ASPICS ASPIRE ASPS ASSAIL ASSAY ASSAYS ASSENT ASSERT ASSESS ASSETS ASSIGN ASSIST
ASSORT ASSUME ASSURE ASTER ASTERN ASTERS ASTHMA ASTRAL ASTRAY ASTUTE ASYLUM ATILT ATOMIC ATOMS ATONE
ATONED ATONES ATOP ATTACH ATTACK ATTAIN ATTEND ATTEST ATTICS ATTIRE ATTUNE AUBURN AUDIO AUDIOS AUDIT
AUDITS AUGER AUGERS AUGHT AUGHTS AUGUR AUGURS AUGUST AUK AUKS AUNTIE AUNTS AUNTY AURAL AURAS AURORA
AUTHOR AUTISM AUTOS AVAIL AVAILS AVAST AVATAR AVENGE AVENUE AVER AVERS AVERSE AVERTS AVIAN AVIARY
AVID AVOIDS AVOW AVOWED AVOWS AWAITS AWAKEN AWAKES AWARDS AWASH AWE AWED AWES AWHILE AWING AWL AWLS
AWN AWNED AWNING AWNS AWOKE AWOKEN AWRY AXED AXES AXIAL AXING AXIOM AXIOMS AXIS AXLES AXON AXONS AYE
AYES AZALEA AZURE
BABBLE BABE BABES BABIES BABOON BACKED BACKS BADE BADGED BADGER BADGES BADLY BAFFLE BAGELS BAGGED
BAGGY BAGS BAH BAILED BAILS BAIRN BAIRNS BAITED BAITS BAKED BAKERS BAKERY BAKES BAKING BALDED BALDER
BALDS BALED BALER BALERS BALES BALING BALK BALKED BALKS BALKY BALLAD BALLED BALLET BALLOT BALLS BALM
BALMS BALMY BALSA BALSAS BAMBOO BANAL BANDED BANDIT BANDS BANDY BANE BANES BANGED BANGS BANISH BANJO
BANJOS BANKED BANKER BANKS BANNED BANNER BANNS BANS BANTER BARB BARBED BARBER BARBS BARD BARDS BARED
BARELY BARER BARES BAREST BARGED BARGES BARING BARKED BARKS BARLEY BARNS BARONS BARRED BARREL BARREN
BARS BARTER BASAL BASALT BASED BASES BASH BASHED BASHES BASICS BASILS BASING BASINS BASIS BASKED
BASKS BASSES BAST BASTED BASTES BASTS BATE BATED BATES BATHED BATHES BATHS BATING BATONS BATS BATTED
BATTEN BATTER BATTLE BATTY BAUBLE BAWDY BAWL BAWLED BAWLS BAYED BAYING BAYOU BAYOUS BAYS BAZAAR
BEADED BEADS BEADY BEAGLE BEAKER BEAKS BEAMED BEAMS BEANED BEANIE BEANS BEARDS BEARER BEARS BEASTS
BEATEN BEATER BEATS BEAU BEAUS BEAUT BEAUTS BEAUTY BEAVER BECAME BECKON BECOME BEDDED BEDLAM BEDS
BEECH BEEFY BEEPED BEEPS BEERS BEERY BEES BEETLE BEETS BEFALL BEFELL BEFIT BEFITS BEFOG BEGAT BEGET
BEGGAR BEGGED BEGINS BEGOT BEGS BEGUN BEHALF BEHAVE BEHEAD BEHELD BEHEST BEHIND BEHOLD BEIGE BEIGES
BEINGS BELIE BELIED BELIEF BELIES BELLE BELLES BELLS BELONG BELTED BELTS BEMOAN BEMUSE BENDS BENIGN
BERATE BEREFT BERET BERETS BERG BERGS BERM BERMS BERTH BERTHS BESET BESIDE BESOT BESOTS BESTIR
BESTOW BESTS BET BETA BETAS BETIDE BETRAY BETS BETTER BEVEL BEVELS BEVIES BEVY BEWARE BEYOND BEZEL
BEZELS BIAS BIASES BIBS BICKER BID BIDE BIDED BIDES BIDING BIDS BIER BIERS BIGGER BIGOT BIGOTS BIKER
BIKERS BIKES BIKINI BILE BILES BILGE BILGES BILK BILKED BILKS BILLED BILLOW BILLS BINARY BINDER
BINDS BINGE BINGED BINGES BINNED BINS BIOME BIOMES BIOPSY BIPED BIPEDS BIRDS BIRTHS BISECT BISHOP
BISONS BISTRO BITER BITERS BITES BITING BITS BITTEN BITTER BITTY BIZ BLAB BLABS BLACKS BLADES BLAH
BLAMED BLAMES BLANKS BLARE BLARED BLARES BLASE BLASTS BLAZED BLAZER BLAZES BLEACH BLEAR BLEARY
BLEATS BLEEDS BLENDS BLENT BLEST BLIGHT BLIMP BLIMPS BLINKS BLIP BLIPS BLITHE BLITZ BLOAT BLOATS
BLOBS BLOC BLOCKS BLOCS BLOG BLOGS BLOKE BLOKES BLOND BLONDE BLONDS BLOODS BLOODY BLOOMS BLOTCH
BLOTS BLOUSE BLOWER BLOWN BLOWS BLUER BLUES BLUFF BLUFFS BLUISH BLUNTS BLUR BLURB BLURBS BLURS BLURT
BLURTS BOA BOARDS BOARS BOAS BOASTS BOATED BOATER BOATS BOBBED BOBBIN BOBCAT BOBS BOD BODE BODED
BODES BODICE BODIES BODILY BODING BODS BOG BOGEY BOGEYS BOGGY BOGS BOGUS BOILED BOILER BOILS BOLDER
BOLDLY BOLL BOLLS BOLO BOLOS BOLTED BOLTS BOMB BOMBED BOMBS BONDED BONDS BONED BONES BONGO BONGOS
BONING BONNET BONSAI BONY BOO BOOED BOOING BOOKED BOOKS BOOMED BOOMS BOON BOONS BOOR BOORS BOOS
BOOSTS BOOTED BOOTH BOOTHS BOOTS BOOTY BOOZE BOOZY BOP BOPPED BOPS BORDER BOREAL BORED BORER BORERS
BORES BORING BORNE BORROW BOSOM BOSOMS BOSSED BOSSES BOSSY BOT BOTANY BOTCH BOTHER BOTS BOTTOM BOUGH
BOUGHS BOUGHT BOUNCE BOUNCY BOUNDS BOUNTY BOUT BOUTS BOVINE BOWED BOWER BOWERS BOWING BOWLED BOWLER
BOWLS BOWS BOXCAR BOXED BOXER BOXERS BOXES BOXING BOXY BOYISH BOYS BRA BRACED BRACES BRACT BRACTS
BRAD BRADS BRAE BRAES BRAGS BRAIDS BRAINS BRAISE BRAKED BRAKES BRAN BRANDS BRANDY BRANS BRAS BRASH
BRASSY BRATS BRAVED BRAVER BRAVES BRAVO BRAWL BRAWLS BRAWN BRAWNS BRAWNY BRAY BRAYS BRAZEN BREACH
BREADS BREAKS BREAST BREECH BREEDS BREEZY BREWED BREWER BREWS BRIAR BRIARS BRIBE BRIBED BRIBES
BRICKS BRIDAL BRIDES BRIDLE BRIE BRIEFS BRIER BRIERS BRIES BRIG BRIGS BRIMS BRINES BRINGS BRINK
BRINKS BRINY BRO BROACH BROGUE BROIL BROILS BROKEN BROKER BRONCO BRONZE BROOCH BROOD BROODS BROOKS
BROOMS BROS BROTH BROTHS BROWNS BROWS BROWSE BRUISE BRUNCH BRUNT BRUNTS BRUT BRUTAL BRUTE BRUTES
BUBBLE BUBBLY BUCKED BUCKET BUCKLE BUCKS BUDDED BUDDY BUDGE BUDGED BUDGES BUDGET BUDS BUFF BUFFER
BUFFET BUFFS BUGGED BUGGY BUGLE BUGLES BUGS BUILDS BULBS BULGE BULGED BULGES BULK BULKED BULKS BULKY
BULLET BULLS BULLY BUM BUMBLE BUMPED BUMPER BUMPS BUMPY BUMS BUNDLE BUNGLE BUNION BUNKED BUNKER
BUNKS BUNNY BUNS BUNT BUNTED BUNTS BUOY BUOYED BUOYS BUR BURDEN BUREAU BURG BURGER BURGS BURIAL
BURIED BURIES BURL BURLAP BURLS BURLY BURNED BURNER BURNS BURNT BURP BURPED BURPS BURR BURRO BURROS
BURROW BURRS BURS BURSTS BUSES BUSHEL BUSHES BUSHY BUSIER BUSILY BUST BUSTED BUSTLE BUSTS BUTANE
BUTLER BUTS BUTT BUTTE BUTTED BUTTES BUTTS BUY BUYER BUYERS BUYING BUYS BUZZED BUZZER BUZZES BYE
BYES BYGONE BYLAW BYLAWS BYPASS BYTE BYTES BYWAY BYWAYS
CABAL CABALS CABANA CABBED CABINS CABLED CABLES CABS CACAO CACAOS CACHE CACHED CACHES CACKLE CACTI
CACTUS CAD CADDIE CADETS CADS CAFES CAGED CAGES CAGEY CAGING CAGY CAIRN CAIRNS CAJOLE CAKED CAKES
CAKING CALICO CALLED CALLER CALLOW CALLS CALLUS CALMED CALMER CALMLY CALMS CALVES CAM CAMBER CAMELS
CAMEO CAMEOS CAMPED CAMPER CAMPS CAMPUS CAMPY CAMS CANALS CANAPE CANARY CANCEL CANCER CANDID CANDOR
CANED CANES CANINE CANING CANNED CANNON CANNOT CANNY CANOED CANOES CANON CANONS CANOPY CANS CANT
CANTED CANTER CANTON CANTOR CANTS CANVAS CAPER CAPERS CAPES CAPO CAPOS CAPPED CAPS CAPTOR CARAFE
CARAT CARATS CARB CARBON CARBS CARDED CARDS CARED CAREEN CAREER CARER CARERS CARES CARESS CARET
CARETS CARGO CARGOS CARING CARNAL CAROL CAROLS CARPAL CARPS CARS CARTED CARTEL CARTER CARTON CARTS
CARVED CARVER CARVES CASED CASEIN CASES CASHED CASHES CASHEW CASING CASINO CASK CASKET CASKS CASTE
CASTER CASTES CASTOR CASTS CASUAL CATCHY CATER CATERS CATNAP CATNIP CATS CATTY CAUCUS CAUGHT CAUSAL
CAUSED CAUSES CAVEAT CAVED CAVERN CAVES CAVIAR CAVIL CAVILS CAVING CAVITY CAVORT CAW CAWS CAY CAYS
CEASED CEASES CEDARS CEDE CEDED CEDES CEDING CELERY CELLOS CELLS CEMENT CENSOR CENSUS CENTER CENTRE
CENTS CERISE CHAFE CHAFED CHAFES CHAFF CHAFFS CHAINS CHAIRS CHALET CHALKS CHALKY CHAMP CHAMPS CHANCE
CHANTS CHAOS CHAPEL CHAPS CHAR CHARD CHARDS CHARGE CHARMS CHARS CHARTS CHARY CHASED CHASER CHASES
CHASM CHASMS CHASTE CHATS CHATTY CHEATS CHECKS CHEEKS CHEEKY CHEERS CHEERY CHEESY CHEFS CHERUB
CHESTS CHEWED CHEWS CHEWY CHI CHIC CHICKS CHIDE CHIDED CHIDES CHIEFS CHILI CHILIS CHILLS CHILLY
CHIMED CHIMES CHIMP CHIMPS CHINA CHINAS CHINS CHINTZ CHIPS CHIRPS CHISEL CHIT CHITS CHIVE CHIVES
CHOCK CHOCKS CHOICE CHOIRS CHOKE CHOKED CHOKES CHOMP CHOMPS CHOOSE CHOOSY CHOPPY CHOPS CHORAL CHORDS
CHORES CHORUS CHOSEN CHOW CHOWS CHROME CHUCK CHUCKS CHUG CHUGS CHUM CHUMS CHUNKS CHUNKY CHURCH CHURN
CHURNS CHUTE CHUTES CIAO CICADA CIDERS CIGAR CIGARS CILIA CINCH CINDER CINEMA CIPHER CIRCA CIRCUS
CITED CITES CITIES CITING CITRIC CITRON CITRUS CIVET CIVETS CIVIC CIVIL CLACK CLACKS CLADE CLADES
CLAIMS CLAMMY CLAMOR CLAMPS CLAMS CLANG CLANGS CLANK CLANKS CLANS CLAPS CLARET CLASPS CLASSY CLAUSE
CLAWED CLAWS CLAYS CLEANS CLEARS CLEAT CLEATS CLEAVE CLEF CLEFS CLEFT CLEFTS CLENCH CLERGY CLERIC
CLERKS CLICHE CLICKS CLIENT CLIFFS CLIMAX CLIMBS CLIME CLIMES CLINCH CLINGS CLINIC CLINK CLINKS
CLIPS CLIQUE CLOAKS CLOCHE CLOCKS CLOD CLODS CLOGS CLOMP CLOMPS CLONE CLONED CLONES CLOSED CLOSER
CLOSES CLOT CLOTHE CLOTHS CLOTS CLOUDS CLOUDY CLOUT CLOUTS CLOVEN CLOVER CLOVES CLOWNS CLUBS CLUCK
CLUCKS CLUED CLUES CLUING CLUMP CLUMPS CLUMSY CLUNG CLUTCH COALS COARSE COASTS COATED COATER COATS
COAX COAXED COAXES COB COBALT COBBLE COBRAS COBS COBWEB COCOAS COCOON CODA CODAS CODDED CODDLE CODED
CODER CODERS CODES CODING CODS COED COEDS COERCE COFFER COFFIN COGENT COGS COHERE COHORT COILED
COILS COINED COINS COL COLA COLAS COLDER COLDLY COLLAR COLLIE COLON COLONS COLONY COLOR COLORS
COLOUR COLTS COLUMN COMA COMAS COMBAT COMBED COMBS COMEDY COMELY COMES COMETS COMFY COMIC COMICS
COMING COMMA COMMAS COMMIT COMMON COMP COMPED COMPEL COMPLY COMPS CON CONCH CONCUR CONDO CONDOR
CONDOS CONED CONES CONFER CONIES CONING CONNED CONS CONSUL CONVEX CONVEY CONVOY CONY COO COOED
COOING COOKED COOKER COOKS COOLED COOLER COOLLY COOLS COOP COOPER COOPS COOS COOT COOTS COP COPED
COPES COPIED COPIER COPIES COPING COPPED COPPER COPS COPSE COPSES CORALS CORDED CORDON CORDS CORED
CORER CORERS CORES CORGI CORGIS CORING CORKED CORKS CORNEA CORNET CORNS CORNY CORONA CORPS CORPSE
CORRAL CORSET CORTEX COSINE COSMIC COSMOS COSTAR COSTLY COSTS COSY COTE COTES COTS COUGAR COUGH
COUGHS COUNTS COUNTY COUP COUPE COUPES COUPLE COUPON COUPS COURTS COUSIN COVEN COVENS COVERS COVERT
COVES COVET COVETS COWARD COWBOY COWER COWERS COWL COWLS COWS COYER COYEST COYLY COYOTE COZY CRABBY
CRABS CRACKS CRAFTS CRAFTY CRAG CRAGGY CRAGS CRAMP CRAMPS CRAMS CRANED CRANES CRANK CRANKS CRANKY
CRANNY CRAPE CRAPES CRASS CRATED CRATES CRAVED CRAVEN CRAVES CRAWLS CRAYON CRAZE CRAZED CRAZES CRAZY
CREAKS CREAKY CREAMS CREAMY CREASE CREATE CRECHE CREDO CREDOS CREED CREEDS CREEKS CREEL CREELS
CREEPS CREEPY CREOLE CREPE CREPES CRESTS CREWED CREWS CRIBS CRIED CRIER CRIERS CRIES CRIME CRIMES
CRIMP CRIMPS CRINGE CRISES CRISIS CRISPS CRISPY CRITIC CROAK CROAKS CROCUS CROFT CROFTS CRONE CRONES
CRONY CROOK CROOKS CROON CROONS CROPS CROUCH CROWDS CROWED CROWNS CROWS CRUD CRUDER CRUDS CRUEL
CRUELS CRUISE CRUMBS CRUMMY CRUNCH CRUSTS CRUSTY CRUTCH CRYING CRYPT CRYPTS CUBED CUBES CUBIC CUBING
CUBIT CUBITS CUBS CUCKOO CUD CUDDLE CUDGEL CUDS CUED CUES CUFF CUFFED CUFFS CUING CULL CULLED CULLS
CULT CULTS CUMIN CUMINS CUPOLA CUPPED CUPS CUR CURATE CURBED CURBS CURD CURDLE CURDS CURED CURES
CURFEW CURING CURIO CURIOS CURLED CURLS CURLY CURRY CURS CURSE CURSED CURSES CURSOR CURT CURTSY
CURVED CURVES CURVY CUSHY CUSP CUSPS CUSS CUSSES CUSTOM CUTER CUTEST CUTIE CUTIES CUTLET CUTS CUTTER
CYAN CYCLED CYCLES CYGNET CYMBAL CYNIC CYNICS CYST CYSTS CZAR CZARS
DABBED DABBLE DABS DAD DADS DAFFY DAFT DAGGER DAHLIA DAINTY DAIS DAL DALES DALLY DALS DAMAGE DAMASK
DAMES DAMMED DAMN DAMNED DAMNS DAMPED DAMPEN DAMPER DAMPS DAMS DAMSEL DANCED DANCES DANDY DANGLE
DANK DANKER DAPPER DAPPLE DARED DARES DARING DARKEN DARKER DARKLY DARNED DARNS DARTED DARTER DARTS
DASHED DASHES DATA DATED DATER DATERS DATES DATING DATUM DATUMS DAUB DAUBED DAUBS DAUNT DAUNTS
DAWDLE DAWNED DAWNS DAYS DAZE DAZED DAZES DAZING DAZZLE DEACON DEAD DEADEN DEADLY DEAFEN DEAFER
DEALS DEANS DEARER DEARIE DEARLY DEARS DEARTH DEATH DEATHS DEBATE DEBIT DEBITS DEBRIS DEBT DEBTOR
DEBTS DEBUNK DEBUT DEBUTS DECADE DECAL DECALS DECANT DECAYS DECEIT DECIDE DECKED DECKS DECO DECODE
DECOR DECORS DECOY DECOYS DECREE DECRY DEDUCE DEDUCT DEEDS DEEM DEEMED DEEMS DEEPEN DEEPER DEEPLY
DEFACE DEFAME DEFEAT DEFECT DEFEND DEFER DEFERS DEFIED DEFIES DEFILE DEFINE DEFORM DEFRAY DEFT
DEFTER DEFTLY DEFUSE DEFY DEGREE DEICES DEIGN DEISM DEISMS DEIST DEISTS DEITY DELAYS DELETE DELI
DELIS DELL DELLS DELTAS DELUDE DELUGE DELUXE DELVE DELVED DELVES DEMAND DEMEAN DEMISE DEMO DEMON
DEMONS DEMOS DEMOTE DEMUR DEMURE DEMURS DENIAL DENIED DENIER DENIES DENIM DENIMS DENOTE DENS DENSER
DENTAL DENTED DENTS DEPART DEPEND DEPICT DEPLOY DEPORT DEPOSE DEPOTS DEPTHS DEPUTY DERAIL DERBY
DERIDE DERIVE DERMAL DERMIS DESIRE DESIST DESKS DESPOT DETACH DETAIN DETECT DETER DETERS DETEST
DETOUR DEUCE DEUCES DEVICE DEVIL DEVILS DEVISE DEVOID DEVOTE DEVOUR DEVOUT DEWS DEWY DIALED DIALER
DIALOG DIALS DIAPER DIATOM DICED DICER DICERS DICES DICEY DICING DIDO DIE DIED DIES DIESEL DIETED
DIETER DIETS DIFFER DIGEST DIGGER DIGITS DIGS DILATE DILL DILLS DILUTE DIMES DIMLY DIMMER DIMPLE DIN
DINAR DINARS DINED DINERS DINES DING DINGED DINGHY DINGO DINGOS DINGS DINGY DINING DINKY DINNED DINS
DINT DINTS DIODE DIODES DIPPED DIPS DIRE DIRECT DIRGE DIRGES DIRT DIRTS DISARM DISC DISCO DISCOS
DISCS DISHED DISHES DISK DISKS DISMAL DISMAY DISOWN DISPEL DISTAL DITHER DITTO DITTY DIVA DIVAN
DIVANS DIVAS DIVED DIVERS DIVERT DIVES DIVEST DIVIDE DIVINE DIVING DIVOT DIVOTS DOC DOCILE DOCKED
DOCKET DOCKS DOCS DODGED DODGES DODGY DODO DODOS DOER DOERS DOFF DOFFED DOFFS DOGGED DOGMA DOGMAS
DOGS DOILY DOING DOJO DOJOS DOLE DOLED DOLES DOLING DOLLAR DOLLOP DOLLS DOLLY DOLT DOLTS DOMAIN
DOMED DOMES DOMING DOMINO DON DONATE DONKEY DONNED DONORS DONS DONUT DONUTS DOODAD DOODLE DOOM
DOOMED DOOMS DOORS DOPE DOPED DOPES DOPEY DOPING DORIES DORK DORKS DORM DORMS DORSAL DORY DOSAGE
DOSED DOSES DOSING DOST DOTAGE DOTE DOTED DOTES DOTH DOTING DOTS DOTTED DOTTY DOUBLE DOUBLY DOUBTS
DOUGH DOUGHS DOUR DOURLY DOUSE DOUSED DOUSES DOVES DOWDY DOWEL DOWELS DOWER DOWERS DOWNED DOWNER
DOWNS DOWNY DOWRY DOWSE DOWSED DOWSES DOYEN DOYENS DOZED DOZENS DOZER DOZERS DOZES DOZING DOZY DRAB
DRABS DRAFTS DRAGS DRAINS DRAKE DRAKES DRAM DRAMA DRAMAS DRAMS DRAPED DRAPES DRAWL DRAWLS DRAWS DRAY
DRAYS DREADS DREAMS DREAMY DREAR DREARY DREDGE DREG DREGS DRENCH DRESSY DRIED DRIER DRIERS DRIES
DRIEST DRIFTS DRILLS DRILY DRINKS DRIPS DRIVEL DRIVEN DRIVER DRIVES DROID DROIDS DROLL DRONED DRONES
DROOL DROOLS DROOP DROOPS DROOPY DROPS DROSS DROVER DROWNS DROWSE DROWSY DRUB DRUBS DRUDGE DRUG
DRUGS DRUID DRUIDS DRUMS DRUNK DRUNKS DRYAD DRYADS DRYER DRYERS DRYING DRYLY DUAL DUB DUBBED DUBS
DUCAL DUCKED DUCKS DUCT DUCTS DUD DUDE DUDES DUDS DUELED DUELS DUES DUETS DUGOUT DUH DUKE DUKES
DULLED DULLER DULLS DULLY DULY DUMMY DUMPED DUMPS DUMPY DUN DUNCE DUNCES DUNES DUNG DUNGS DUNKED
DUNKS DUNS DUO DUOS DUPE DUPED DUPES DUPING DUPLEX DURESS DURING DUSK DUSKS DUSKY DUSTED DUSTER
DUSTS DUTIES DUVET DUVETS DWARF DWARFS DWEEB DWEEBS DWELL DWELLS DWELT DYED DYEING DYER DYERS DYES
DYING DYNAMO
EAGLES EARED EARFUL EARING EARLS EARNED EARNER EARNS EARS EARTHS EARTHY EARWIG EASED EASELS EASES
EASIER EASILY EASING EATER EATERS EATERY EATING EATS EAVES EBB EBBED EBBING EBBS EBONY ECHOED ECHOES
ECLAIR EDDIED EDDIES EDDY EDEMA EDEMAS EDGED EDGES EDGING EDGY EDIBLE EDICT EDICTS EDIFY EDITED
EDITS EEK EELS EERILY EERY EFFECT EFFIGY EFFORT EGAD EGGED EGGING EGGNOG EGGS EGO EGOISM EGOIST EGOS
EGRESS EGRET EGRETS EIDER EIDERS EIGHTH EIGHTS EIGHTY EITHER EJECT EJECTS EKE EKED EKES EKING ELAN
ELAND ELANDS ELAPSE ELATE ELATED ELATES ELBOWS ELDERS ELDEST ELECTS ELEGY ELFIN ELICIT ELITES ELIXIR
ELKS ELL ELLS ELMS ELOPE ELOPED ELOPES ELUDE ELUDED ELUDES ELVEN ELVES EMAIL EMAILS EMBARK EMBED
EMBEDS EMBERS EMBLEM EMBODY EMBOSS EMBRYO EMCEE EMCEES EMERGE EMERY EMIR EMITS EMOTE EMOTED EMOTES
EMPIRE EMPLOY EMU EMUS ENABLE ENACT ENACTS ENAMEL ENAMOR ENCAMP ENCASE ENCODE ENCORE ENDEAR ENDED
ENDING ENDIVE ENDOW ENDOWS ENDS ENDUE ENDUES ENDURE ENEMA ENEMAS ENGAGE ENGULF ENIGMA ENJOIN ENJOYS
ENLIST ENMESH ENMITY ENNUI ENOUGH ENRAGE ENRICH ENROLL ENSIGN ENSUE ENSUED ENSUES ENSURE ENTAIL
ENTERS ENTICE ENTIRE ENTITY ENTOMB ENTRAP ENTREE ENVIED ENVIES ENVOY ENVOYS ENZYME EON EONS EPEE
EPEES EPIC EPICS EPOCH EPOCHS EPOXY EQUALS EQUATE EQUINE EQUIP EQUIPS EQUITY ERAS ERASED ERASER
ERASES ERE ERECT ERECTS ERG ERGO ERGS ERMINE ERNE ERNES ERODED ERODES ERRAND ERRANT ERRATA ERRED
ERRING ERRORS ERRS ERSATZ ERST ERUPTS ESCORT ESCROW ESPRIT ESPY ESSAYS ESTEEM ESTER ESTERS ETA ETAS
ETCH ETCHER ETHANE ETHER ETHERS ETHIC ETHICS ETHNIC ETHOS ETUDE ETUDES EULOGY EUREKA EURO EUROS
EVADED EVADES EVENED EVENER EVENLY EVENS EVENTS EVES EVICT EVICTS EVILS EVINCE EVOKE EVOKED EVOKES
EVOLVE EWER EWERS EWES EXACTS EXALT EXALTS EXAMS EXCEED EXCEL EXCELS EXCEPT EXCESS EXCISE EXCITE
EXCUSE EXEMPT EXERT EXERTS EXHALE EXHORT EXILE EXILED EXILES EXISTS EXITED EXITS EXODUS EXOTIC
EXPAND EXPECT EXPEL EXPELS EXPEND EXPERT EXPIRE EXPO EXPORT EXPOS EXPOSE EXTANT EXTEND EXTENT EXTOL
EXTOLS EXTORT EXTRAS EXUDE EXUDED EXUDES EXULT EXULTS EYED EYEFUL EYEING EYELET EYELID EYES
FABLES FABRIC FACADE FACED FACES FACET FACETS FACIAL FACILE FACING FACTOR FACTS FAD FADED FADES
FADING FADS FAERY FAILED FAILS FAINTS FAIRER FAIRLY FAIRS FAITH FAITHS FAKED FAKER FAKERS FAKES
FAKING FAKIR FAKIRS FALLEN FALLOW FALLS FALSE FALTER FAMINE FAMISH FAMOUS FANG FANGS FANNED FANS
FARCE FARCES FARED FARES FARINA FARING FARMED FARMS FASTED FASTEN FASTER FASTS FATED FATES FATHOM
FATING FATS FATTEN FATTER FATTY FAUCET FAULTS FAULTY FAUN FAUNA FAUNS FAUX FAVOR FAVORS FAVOUR
FAWNED FAWNS FAX FAXED FAXES FAXING FAZE FAZED FAZES FAZING FEALTY FEARED FEARS FEASTS FEATS FEDORA
FEEBLE FEEDER FEEDS FEELER FEELS FEES FEIGN FEIGNS FEINT FEINTS FEISTY FELINE FELLED FELLOW FELLS
FELONY FEMALE FEN FENCED FENCER FENCES FEND FENDED FENDER FENDS FENNEL FENS FERAL FERNS FERRET
FERVOR FESCUE FESTER FETA FETAL FETAS FETE FETED FETES FETID FETING FETTER FETUS FEUD FEUDAL FEUDED
FEUDS FEVERS FEWER FEY FEZ FIANCE FIASCO FIB FIBBED FIBER FIBERS FIBRE FIBRES FIBS FICKLE FIDDLE
FIDGET FIE FIEF FIEFS FIELDS FIEND FIENDS FIERCE FIERY FIESTA FIFE FIFES FIFTH FIFTHS FIFTY FIGHTS
FIGS FIGURE FILCH FILED FILER FILERS FILES FILET FILETS FILIAL FILING FILLED FILLER FILLET FILLS
FILLY FILMED FILMS FILMY FILTER FILTH FILTHS FILTHY FINALE FINALS FINCH FINDER FINDS FINED FINELY
FINER FINERY FINES FINEST FINING FINISH FINITE FINS FIRED FIRES FIRING FIRMED FIRMER FIRMLY FIRMS
FIRS FIRSTS FISCAL FISHED FISHER FISHES FITFUL FITS FITTED FITTER FIVER FIVERS FIVES FIXED FIXER
FIXERS FIXES FIXING FIZZ FIZZED FIZZES FIZZLE FIZZY FJORD FJORDS FLAB FLABBY FLABS FLACK FLACKS
FLAGON FLAGS FLAIL FLAILS FLAIR FLAIRS FLAK FLAKED FLAKES FLAKS FLAKY FLAMED FLAMES FLAN FLANK
FLANKS FLANS FLAPS FLARED FLARES FLASHY FLASKS FLATLY FLATS FLAUNT FLAVOR FLAWED FLAWS FLAXEN FLAY
FLAYED FLAYS FLEAS FLECK FLECKS FLEE FLEECE FLEECY FLEES FLEETS FLESHY FLEX FLEXED FLEXES FLICK
FLICKS FLIER FLIERS FLIES FLIGHT FLIMSY FLINCH FLINGS FLINT FLINTS FLINTY FLIPS FLIRT FLIRTS FLIT
FLITS FLOATS FLOCKS FLOE FLOES FLOG FLOGS FLOODS FLOORS FLOP FLOPPY FLOPS FLORA FLORAL FLORAS FLORET
FLORID FLORIN FLOSS FLOURS FLOUT FLOUTS FLOWED FLOWS FLU FLUB FLUE FLUENT FLUES FLUFF FLUFFS FLUFFY
FLUIDS FLUKE FLUKES FLUME FLUMES FLUNG FLUNK FLUNKS FLURRY FLUTED FLUTES FLUX FLUXES FLYER FLYERS
FLYING FOALED FOALS FOAMED FOAMS FOAMY FOB FOBS FOCAL FOCI FODDER FOES FOGGED FOGS FOIBLE FOILED
FOILS FOIST FOISTS FOLDED FOLDER FOLDS FOLIO FOLIOS FOLKS FOLLOW FOLLY FOMENT FONDER FONDLE FONDLY
FONDUE FONTS FOODS FOOLED FOOLS FOOTED FOOTER FOOTS FOP FOPS FORAGE FORAY FORAYS FORBID FORCED
FORCES FORD FORDED FORDS FORE FOREGO FORGED FORGER FORGES FORGET FORGO FORGOT FORKED FORKS FORMAL
FORMAT FORMED FORMER FORMS FORTE FORTES FORTS FORUM FORUMS FOSSIL FOSTER FOUGHT FOULED FOULER FOULS
FOUNDS FOUNT FOUNTS FOURS FOURTH FOWLS FOXES FOXY FOYER FOYERS FRACAS FRAIL FRAMED FRAMES FRANK
FRAUD FRAUDS FRAY FRAYED FRAYS FREAK FREAKS FREED FREELY FREER FREES FREEST FREEZE FRENZY FRESCO
FRETS FRIAR FRIARS FRIDGE FRIED FRIES FRIEZE FRIGHT FRIGID FRILL FRILLS FRILLY FRINGE FRISK FRISKS
FRISKY FRIZZ FRO FROCK FROCKS FROGS FROLIC FROND FRONDS FRONTS FROSTS FROSTY FROTH FROTHS FROTHY
FROWNS FROZEN FRUGAL FRUITS FRUITY FRYER FRYERS FRYING FUDGE FUDGED FUDGES FUELED FUELS FUGAL FUGUE
FUGUES FULLER FULLY FUMBLE FUMED FUMES FUMING FUMY FUNDED FUNDS FUNGAL FUNGI FUNGUS FUNK FUNKED
FUNKS FUNKY FUNNEL FURL FURLED FURLS FURROW FURRY FURS FURY FUSED FUSES FUSING FUSION FUSS FUSSED
FUSSES FUSSY FUSTY FUTILE FUTON FUTONS FUTURE FUZZ FUZZES FUZZY
GAB GABBED GABLE GABLES GABS GAD GADDED GADGET GADS GAFF GAFFE GAFFES GAFFS GAG GAGA GAGGED GAGGLE
GAGS GAIETY GAILY GAINED GAINER GAINS GAIT GAITED GAITER GAITS GAL GALA GALAS GALAXY GALES GALL
GALLED GALLEY GALLON GALLOP GALLS GALORE GALS GAMBIT GAMBLE GAMBOL GAMED GAMER GAMERS GAMES GAMETE
GAMING GAMMA GAMMAS GAMUT GAMUTS GAMY GANDER GANGED GANGS GANNET GANTRY GAOL GAOLS GAPED GAPES
GAPING GAPPED GAPS GAR GARAGE GARB GARBLE GARBS GARGLE GARISH GARNER GARNET GARRET GARS GARTER GASES
GASH GASHED GASHES GASKET GASPED GASPS GASSED GASSY GATED GATES GATHER GATING GATOR GATORS GAUCHE
GAUD GAUDS GAUDY GAUGED GAUGES GAUNT GAUZE GAUZY GAVEL GAVELS GAWK GAWKED GAWKS GAWKY GAZEBO GAZED
GAZER GAZERS GAZES GAZING GEARED GEARS GECKO GECKOS GEE GEEK GEEKS GEEKY GEEZ GEEZER GELD GELDED
GELDS GELLED GELS GEMMED GEMS GENDER GENE GENES GENIAL GENIES GENII GENIUS GENOME GENRE GENRES GENT
GENTLY GENTRY GENTS GENUS GERBIL GERM GERMS GERUND GETS GEYSER GHOSTS GHOUL GHOULS GIANTS GIBBON
GIBE GIBES GIDDY GIFTED GIFTS GIG GIGGED GIGGLE GIGS GILD GILDED GILDS GILL GILLS GIMME GIN GINS
GIRD GIRDED GIRDER GIRDLE GIRDS GIRLS GIRLY GIRTH GIRTHS GIST GISTS GIVER GIVERS GIVES GIVING GIZMO
GIZMOS GLADES GLADLY GLAMOR GLANCE GLAND GLANDS GLARED GLARES GLARY GLASSY GLAZE GLAZED GLAZES
GLEAMS GLEAN GLEANS GLEE GLEES GLENS GLIB GLIDED GLIDER GLIDES GLINT GLINTS GLITCH GLOAT GLOATS GLOB
GLOBAL GLOBES GLOBS GLOOM GLOOMS GLOOMY GLOSS GLOSSY GLOVED GLOVES GLOWED GLOWS GLUED GLUES GLUEY
GLUING GLUM GLUT GLUTEN GLUTS GNARLY GNASH GNATS GNAWED GNAWS GNOME GNOMES GNU GNUS GOAD GOADED
GOADS GOALIE GOALS GOATEE GOATS GOB GOBBLE GOBLET GOBLIN GOBS GOD GODLY GODS GODSON GOER GOGGLE
GOING GOLDS GOLFED GOLFER GOLFS GOLLY GONER GONERS GONGED GONGS GONNA GOO GOOBER GOODLY GOODS GOODY
GOOEY GOOF GOOFED GOOFS GOOFY GOON GOONS GOOS GOPHER GORE GORED GORES GORGED GORGES GORING GORSE
GORY GOSPEL GOSSIP GOTH GOTHS GOTTA GOTTEN GOUGE GOUGED GOUGES GOURD GOURDS GOUT GOUTS GOVERN GOWNS
GRABS GRACED GRACES GRAD GRADED GRADER GRADES GRADS GRAFT GRAFTS GRAINS GRAINY GRAM GRAMS GRANNY
GRANTS GRAPES GRAPHS GRASPS GRASSY GRATED GRATER GRATES GRATIS GRAVEL GRAVEN GRAVER GRAVY GRAY GRAYS
GRAZED GRAZES GREASE GREASY GREBE GREBES GREEDY GREENS GREETS GREY GREYS GRIDS GRIEF GRIEFS GRIEVE
GRILLE GRILLS GRIME GRIMED GRIMES GRIMLY GRIMY GRINDS GRINS GRIPE GRIPED GRIPES GRIPS GRISLY GRIST
GRISTS GRIT GRITS GRITTY GROANS GROAT GROATS GROCER GROGGY GROIN GROINS GROOMS GROOVE GROOVY GROPE
GROPED GROPES GROTTO GROUCH GROUND GROUPS GROUSE GROUT GROUTS GROVEL GROVES GROWER GROWLS GROWS
GROWTH GRUBBY GRUBS GRUDGE GRUEL GRUELS GRUFF GRUMPY GRUNTS GUARDS GUAVA GUAVAS GUESTS GUFFAW GUIDED
GUIDES GUILD GUILDS GUILE GUILES GUILT GUILTS GUILTY GUINEA GUISE GUISES GULCH GULFS GULLED GULLET
GULLS GULLY GULPED GULPS GUMBO GUMBOS GUMMY GUMS GUN GUNNED GUNNER GUNS GUPPY GURGLE GURU GURUS
GUSHED GUSHER GUSHES GUSHY GUSSET GUSTED GUSTO GUSTOS GUSTS GUSTY GUTS GUTSY GUTTED GUTTER GUY GUYS
GUZZLE GYMS GYRATE
HABITS HACK HACKED HACKER HACKS HAG HAGGLE HAGS HAH HAIKU HAIKUS HAILED HAILS HAIRS HAIRY HAKE HAKES
HALE HALER HALES HALEST HALLS HALOS HALTED HALTER HALTS HALVE HALVES HAM HAMMY HAMPER HAMS HANDED
HANDLE HANDS HANGAR HANGER HANGS HANK HANKER HANKS HAPPEN HARASS HARDEN HARDER HARDLY HARDY HARED
HAREM HAREMS HARES HARING HARK HARKED HARKS HARMED HARMS HARPED HARPS HARPY HARROW HARRY HART HARTS
HASH HASHED HASHES HASSLE HAST HASTEN HATE HATED HATER HATERS HATES HATH HATING HATRED HATS HATTER
HAULED HAULS HAUNCH HAUNTS HAVEN HAVENS HAVING HAVOC HAVOCS HAW HAWKED HAWKS HAWS HAZARD HAZE HAZEL
HAZELS HAZES HAZY HEADED HEADER HEADS HEADY HEALED HEALER HEALS HEALTH HEAPED HEAPS HEARER HEARS
HEARSE HEARTH HEARTS HEARTY HEATED HEATER HEATH HEATHS HEATS HEAVED HEAVES HECK HECKLE HECTIC HEDGED
HEDGES HEEDED HEEDS HEEHAW HEELED HEELS HEFT HEFTS HEFTY HEIFER HEIGHT HEIRS HEIST HEISTS HELIUM
HELIX HELL HELLOS HELLS HELMS HELPED HELPER HELPS HEMMED HEMP HEMPS HEMS HENCE HENNA HENNAS HENS HEP
HERALD HERBAL HERBS HERDED HERDER HERDS HEREBY HEREIN HERESY HERETO HERNIA HEROES HEROIC HERONS HEW
HEWED HEWING HEWS HEX HEXED HEXES HEXING HEY HEYDAY HIATUS HICCUP HICK HICKS HIDDEN HIDER HIDERS
HIDES HIDING HIE HIED HIES HIGHER HIGHLY HIGHS HIJACK HIKED HIKER HIKERS HIKES HIKING HILLS HILLY
HILT HILTS HIND HINDER HINDS HINGED HINGES HINTED HINTS HIPPIE HIPPO HIPPOS HIPS HIRED HIRER HIRERS
HIRES HIRING HISSED HISSES HITCH HITHER HITS HITTER HIVED HIVES HIVING HMM HOARDS HOARSE HOARY HOAX
HOAXED HOAXES HOB HOBBLE HOBO HOBOS HOBS HOCK HOCKED HOCKEY HOCKS HOD HOE HOED HOEING HOES HOGGED
HOGS HOISTS HOKEY HOLDER HOLDS HOLED HOLES HOLIER HOLING HOLLER HOLLOW HOLLY HOMAGE HOMED HOMELY
HOMER HOMERS HOMES HOMEY HOMILY HOMING HOMINY HONCHO HONE HONED HONES HONEYS HONING HONKED HONKS
HONORS HONOUR HOOCH HOODED HOODIE HOODS HOOF HOOFED HOOFS HOOKED HOOKS HOOPED HOOPLA HOOPS HOORAY
HOOTED HOOTER HOOTS HOOVES HOPED HOPES HOPING HOPPED HOPPER HOPS HORA HORAS HORDE HORDES HORNED
HORNS HORRID HORROR HORSED HORSES HORSEY HOSED HOSES HOSING HOSTED HOSTEL HOSTS HOTBED HOTELS HOTLY
HOTTER HOUNDS HOURLY HOURS HOUSED HOUSES HOVEL HOVELS HOVERS HOWDY HOWLED HOWLS HUBBUB HUBCAP HUBRIS
HUBS HUDDLE HUES HUFF HUFFED HUFFS HUFFY HUGELY HUGER HUGEST HUGGED HUGS HUH HULK HULKED HULKS
HULLED HULLS HUMANE HUMANS HUMBLE HUMBLY HUMBUG HUMID HUMMED HUMMUS HUMOR HUMORS HUMOUR HUMP HUMPED
HUMPS HUMS HUMUS HUNCH HUNGER HUNGRY HUNK HUNKS HUNTED HUNTS HURDLE HURLED HURLS HURRAH HURRAY
HURTLE HURTS HUSHED HUSHES HUSK HUSKED HUSKS HUSKY HUSSAR HUSTLE HUTCH HUTS HYBRID HYDRA HYDRAS
HYENA HYENAS HYMNAL HYMNED HYMNS HYPE HYPED HYPER HYPES HYPHEN HYPING
IAMBIC IBEX IBEXES IBIS ICEBOX ICECAP ICED ICES ICICLE ICIER ICIEST ICILY ICKY ICONIC ICONS ICY
IDEALS IDEAS IDEATE IDES IDIOCY IDIOM IDIOMS IDIOT IDIOTS IDLED IDLER IDLERS IDLES IDLEST IDLING
IDLY IDOLS IDYLL IDYLLS IFFY IFS IGLOOS IGNITE IGNORE IGUANA ILK ILKS ILLS IMAGED IMAGES IMBIBE
IMBUE IMBUED IMBUES IMMUNE IMPACT IMPAIR IMPALA IMPALE IMPART IMPEDE IMPEL IMPELS IMPEND IMPISH
IMPLY IMPORT IMPOSE IMPS IMPURE IMPUTE INANE INAPT INBORN INBRED INCHED INCHES INCISE INCITE INCOME
INCUR INCURS INDEED INDENT INDICT INDIGO INDOOR INDUCE INDUCT INEPT INFAMY INFANT INFECT INFER
INFERS INFEST INFIRM INFLOW INFLUX INFO INFORM INFRA INFUSE INGEST INGOT INHALE INHERE INJECT INJURE
INJURY INKED INKING INKPOT INKS INKY INLAID INLAND INLAY INLAYS INLETS INMATE INMOST INNATE INNING
INNS INPUT INPUTS INROAD INS INSANE INSEAM INSERT INSET INSETS INSIST INSOLE INSTEP INSTIL INSULT
INSURE INTACT INTAKE INTEND INTENT INTER INTERN INTERS INTONE INTRO INTROS INTUIT INURE INURED
INURES INVADE INVENT INVERT INVEST INVITE INVOKE INWARD IODINE IONIC IONIZE IONS IOTA IOTAS IRE IRES
IRIS IRISES IRK IRKED IRKING IRKS IRONED IRONER IRONIC IRONS ISLES ISLET ISLETS ISLING ISOBAR ISOMER
ISOPOD ISSUED ISSUER ISSUES ITALIC ITCHED ITCHES ITCHY ITEMS ITSELF IVIES
JABBED JABBER JABS JACKAL JADES JAGGED JAGUAR JAIL JAILED JAILER JAILS JALOPY JAMB JAMBS JAMMED JAMS
JANGLE JARGON JARRED JARS JASPER JAUNT JAUNTS JAUNTY JAVA JAVAS JAWS JAYS JAZZ JAZZES JAZZY JEANS
JEEPS JEER JEERED JEERS JELL JELLED JELLS JERK JERKED JERKS JERKY JERSEY JEST JESTED JESTER JESTS
JETS JETTED JETTY JEWELS JIB JIBE JIBED JIBES JIBING JIBS JIFFY JIG JIGGED JIGGLE JIGS JIGSAW JILT
JILTED JILTS JINGLE JINN JINNS JINX JINXED JINXES JITTER JIVE JIVED JIVES JIVING JOBS JOCK JOCKEY
JOCKS JOGGED JOGGER JOGS JOINED JOINER JOINS JOINTS JOIST JOISTS JOKED JOKER JOKERS JOKES JOKING
JOLTED JOLTS JOSTLE JOTS JOTTED JOTTER JOULE JOULES JOUST JOUSTS JOVIAL JOWL JOWLS JOYFUL JOYOUS
JOYS JUDGED JUDGES JUDO JUGGLE JUGS JUICED JUICER JUICES JUMBLE JUMBO JUMPED JUMPER JUMPS JUMPY
JUNIOR JUNK JUNKS JURIES JURIST JUROR JURORS JUSTLY JUT JUTE JUTES JUTS JUTTED
KALE KALES KAOLIN KAPOK KAPOKS KARAT KARATE KARATS KARMA KARMAS KART KARTS KAYAKS KAZOO KAZOOS KEBAB
KEBABS KEELED KEELS KEENED KEENER KEENLY KEENS KEEPER KEEPS KEGS KELPS KELVIN KEMPT KEN KENNEL KENS
KERNEL KETCH KEYED KEYING KEYPAD KEYS KHAKI KHAKIS KICKED KICKER KICKS KIDDED KIDNAP KIDNEY KIDS
KILL KILLED KILLER KILLS KILNS KILO KILOS KILTS KIMONO KIN KINDER KINDLE KINDLY KINDS KINGLY KINGS
KINK KINKED KINKS KINS KIOSK KIOSKS KIPPER KISSED KISSES KITED KITES KITH KITHS KITING KITS KITTY
KIWI KIWIS KNACK KNACKS KNAVE KNAVES KNEADS KNEED KNEELS KNEES KNELL KNELLS KNELT KNIFE KNIFED
KNIFES KNIGHT KNITS KNIVES KNOBBY KNOBS KNOCKS KNOLL KNOLLS KNOTS KNOTTY KNOWS KOALAS KOHL KOHLS KOI
KOOKY KOSHER KRILL KRILLS KUDOS
LABELS LABOR LABORS LABOUR LABS LACED LACES LACING LACKED LACKEY LACKS LACUNA LACY LADDIE LADE LADED
LADEN LADES LADIES LADING LADLED LADLES LADS LAG LAGER LAGERS LAGGED LAGOON LAGS LAIRD LAIRDS LAIRS
LAITY LAKES LAM LAMA LAMAS LAMBDA LAMBED LAMBS LAMELY LAMENT LAMER LAMEST LAMINA LAMMED LAMPS LAMS
LANCED LANCER LANCES LANCET LANDED LANDER LANDS LANES LANK LANKY LAPDOG LAPEL LAPELS LAPPED LAPS
LAPSE LAPSED LAPSES LAPTOP LARCH LARD LARDED LARDER LARDS LARDY LARGER LARGO LARIAT LARKED LARKS
LARVA LARVAE LARVAL LARVAS LARYNX LASERS LASH LASHED LASHES LASS LASSES LASSIE LASSO LASSOS LASTLY
LASTS LATELY LATENT LATEST LATEX LATH LATHE LATHER LATHES LATHS LATTE LATTER LATTES LAUD LAUDED
LAUDS LAUGHS LAUNCH LAUREL LAVE LAVED LAVES LAVING LAVISH LAWFUL LAWNS LAWS LAWYER LAX LAXLY LAYERS
LAYING LAYMAN LAYOFF LAYOUT LAYS LAZE LAZED LAZES LAZIER LAZILY LAZING LEA LEACH LEADEN LEADS LEAFED
LEAFS LEAFY LEAGUE LEAKED LEAKS LEAKY LEANED LEANER LEANS LEANT LEAPED LEAPS LEAPT LEARNS LEARNT
LEAS LEASED LEASER LEASES LEAVEN LEAVES LEDGER LEDGES LEE LEECH LEEK LEEKS LEER LEERED LEERS LEERY
LEES LEEWAY LEFTS LEFTY LEGACY LEGATE LEGATO LEGEND LEGGY LEGION LEGIT LEGS LEGUME LEI LEIS LEMMA
LEMMAS LEMURS LENDER LENDS LENGTH LENSES LENTIL LENTO LEPER LEPERS LESION LESSEE LESSEN LESSER
LESSOR LEST LETHAL LETS LEVEE LEVEES LEVELS LEVERS LEVIES LEVITY LEVY LEWD LIABLE LIAISE LIAR LIARS
LIB LIBEL LIBELS LIBIDO LICE LICHEN LICIT LICKED LICKS LIDO LIDOS LIDS LIED LIEF LIEGE LIEGES LIEN
LIENS LIES LIEU LIFER LIFERS LIFTED LIFTER LIFTS LIGHTS LIKED LIKELY LIKEN LIKENS LIKES LIKING
LILACS LILIES LILT LILTED LILTS LIMBED LIMBER LIMBO LIMBS LIMED LIMES LIMING LIMITS LIMO LIMOS
LIMPED LIMPER LIMPET LIMPID LIMPS LIMY LINDEN LINEAL LINEAR LINED LINENS LINERS LINES LINEUP LINGER
LINGO LINING LINKED LINKS LINNET LINO LINOS LINT LINTEL LINTS LINTY LIONET LIONS LIPID LIPIDS LIPS
LIQUID LIQUOR LIRA LIRAS LISLE LISLES LISP LISPED LISPER LISPS LISTED LISTS LITANY LITER LITERS
LITHE LITMUS LITRE LITRES LITTER LIVED LIVELY LIVERS LIVERY LIVES LIVID LIVING LLAMAS LLANO LLANOS
LOADED LOADER LOADS LOAFED LOAFER LOAFS LOAM LOAMS LOAMY LOANED LOANER LOANS LOATH LOATHE LOAVES LOB
LOBAR LOBBED LOBBY LOBE LOBED LOBES LOBING LOBS LOCALE LOCALS LOCATE LOCH LOCHS LOCI LOCKED LOCKER
LOCKS LOCO LOCOS LOCUS LOCUST LODE LODES LODGED LODGER LODGES LOFTED LOFTS LOFTY LOGGED LOGGER LOGO
LOGOS LOGS LOIN LOINS LOITER LOLL LOLLED LOLLS LONELY LONER LONERS LONGED LONGER LONGS LOOFAH LOOKED
LOOKS LOOKUP LOOMED LOOMS LOON LOONS LOONY LOOPED LOOPS LOOPY LOOSED LOOSEN LOOSER LOOSES LOOTED
LOOTER LOOTS LOP LOPE LOPED LOPES LOPING LOPPED LOPS LORDED LORDLY LORDS LORE LORES LORIES LORRY
LORY LOSER LOSERS LOSES LOSING LOSSES LOTION LOTS LOTTO LOTTOS LOTUS LOUDER LOUDLY LOUNGE LOUSE
LOUSES LOUSY LOUT LOUTS LOUVER LOVED LOVELY LOVERS LOVES LOVING LOWERS LOWEST LOWLY LOWS LOX LUAU
LUCID LUCRE LUG LUGE LUGES LUGGED LUGGER LUGS LULL LULLED LULLS LUMBER LUMEN LUMENS LUMMOX LUMPED
LUMPS LUMPY LUNGE LUNGED LUNGES LUNGS LUPIN LUPINE LUPINS LURCH LURED LURES LURID LURING LURKED
LURKS LUSHER LUST LUSTED LUSTER LUSTRE LUSTS LUSTY LUTES LUXURY LYING LYNX LYNXES LYRE LYRES LYRICS
MAC MACAW MACAWS MACE MACES MACHO MACRO MACROS MACS MADAM MADAME MADAMS MADCAP MADDEN MADDER MADLY
MADMAN MAFIA MAFIAS MAGE MAGES MAGGOT MAGMA MAGPIE MAIDEN MAIDS MAILED MAILER MAILS MAIM MAIMED
MAIMS MAINLY MAIZE MAJORS MAKER MAKERS MAKES MAKING MALADY MALES MALICE MALIGN MALL MALLET MALLOW
MALLS MALTED MALTS MALTY MAMA MAMAS MAMBA MAMBAS MAMBO MAMBOS MAMMAL MANAGE MANES MANGE MANGER
MANGES MANGLE MANGOS MANGY MANIA MANIAC MANIAS MANIC MANLY MANNA MANNAS MANNED MANNER MANORS MANS
MANSE MANSES MANTA MANTAS MANTEL MANTIS MANTLE MANTRA MANUAL MANURE MAPLES MAPPED MAPS MAR MARACA
MARAUD MARES MARGIN MARINA MARKED MARKER MARKS MARLIN MARMOT MAROON MARRED MARROW MARS MARSHY MART
MARTEN MARTIN MARTS MARTYR MARVEL MASCOT MASHED MASHER MASHES MASKED MASKS MASONS MASQUE MASS MASSED
MASSES MASSIF MASTIC MASTS MATED MATER MATERS MATES MATEY MATH MATHS MATING MATRIX MATRON MATS MATTE
MATTED MATTER MATTES MATURE MAUL MAULED MAULS MAUVE MAVEN MAVENS MAW MAWS MAXIM MAXIMS MAYDAY MAYFLY
MAYHEM MAYORS MAZES MEAD MEADS MEAGER MEAGRE MEALS MEALY MEANER MEANIE MEANLY MEANS MEANY MEASLY
MEATS MEATY MECCA MECCAS MEDALS MEDDLE MEDIA MEDIAL MEDIAN MEDIC MEDICS MEDIUM MEDLEY MEEKER MEEKLY
MEETS MEGA MELD MELDED MELDS MELEE MELEES MELLOW MELONS MELTED MELTS MEMBER MEMOIR MEMORY MEMOS
MENACE MENDED MENDER MENDS MENIAL MENUS MEOWED MEOWS MERELY MERGED MERGER MERGES MERINO MERITS
MERLIN MERLOT MERMAN MESA MESAS MESCAL MESH MESHED MESHES MESS MESSED MESSES MESSY META METALS METE
METED METERS METES METHOD METIER METING METRE METRES METRIC METRO METROS METTLE MEW MEWED MEWING
MEWS MIC MICA MICAS MICRO MICS MID MIDAIR MIDDAY MIDDLE MIDGE MIDGES MIDRIB MIDST MIDWAY MIEN MIENS
MIGHT MIGHTS MIGHTY MIKADO MIKE MIKES MILDER MILDEW MILDLY MILES MILIEU MILKED MILKS MILKY MILLED
MILLER MILLET MILLS MIMED MIMES MIMIC MIMICS MIMING MIMOSA MINCE MINCED MINCER MINCES MINDED MINDER
MINDS MINED MINERS MINES MINGLE MINI MINIM MINIMS MINING MINION MINIS MINK MINKS MINNOW MINORS
MINTED MINTER MINTS MINTY MINUET MINUS MIRAGE MIRE MIRED MIRES MIRING MIRTH MIRTHS MIRY MISCUE MISER
MISERS MISERY MISFIT MISHAP MISLAY MISLED MISSAL MISSED MISSES MISTED MISTER MISTS MISUSE MITER
MITERS MITES MITRE MITRES MITT MITTEN MITTS MIXED MIXER MIXERS MIXES MIXING MOANED MOANS MOATS MOB
MOBBED MOBILE MOBS MOCHA MOCHAS MOCKED MOCKS MOD MODAL MODELS MODEM MODEMS MODES MODEST MODIFY
MODISH MODS MODULE MOGUL MOGULS MOHAIR MOLAR MOLARS MOLD MOLDED MOLDS MOLDY MOLES MOLL MOLLS MOLT
MOLTED MOLTEN MOLTS MOM MOMS MONEYS MONGER MONIES MONKS MONO MONTHS MOO MOOCH MOODS MOODY MOOED
MOOING MOONED MOONS MOONY MOORED MOORS MOOS MOOT MOPE MOPED MOPES MOPEY MOPING MOPPED MOPS MORALE
MORALS MORASS MORBID MOREL MORELS MORES MORGUE MORN MORNS MORON MORONS MOROSE MORPH MORPHS MORROW
MORSEL MORTAL MORTAR MOSAIC MOSQUE MOSSY MOSTLY MOTE MOTELS MOTES MOTET MOTETS MOTHS MOTIF MOTIFS
MOTILE MOTION MOTIVE MOTLEY MOTORS MOTTLE MOTTOS MOULD MOULDS MOUNDS MOUNTS MOURN MOURNS MOUSED
MOUSER MOUSES MOUSSE MOUSY MOUTHS MOVED MOVER MOVERS MOVES MOVIES MOVING MOW MOWED MOWER MOWERS
MOWING MOWN MOWS MUCK MUCKS MUCKY MUCOUS MUCUS MUDDLE MUDS MUFF MUFFIN MUFFLE MUFFS MUGGED MUGGER
MUGGY MUGS MUKLUK MULCH MULES MULL MULLED MULLET MULLS MUM MUMBLE MUMMY MUMS MUNCH MURALS MURDER
MURK MURKS MURKY MURMUR MUSCLE MUSED MUSES MUSH MUSHED MUSHES MUSHY MUSING MUSK MUSKEG MUSKET MUSKS
MUSKY MUSLIN MUSS MUSSED MUSSEL MUSSES MUSTER MUSTY MUTANT MUTATE MUTE MUTED MUTELY MUTES MUTING
MUTINY MUTT MUTTER MUTTON MUTTS MUTUAL MUZZLE MYOPIA MYRIAD MYRRH MYRTLE MYSELF MYSTIC MYTHIC MYTHS
NAB NABBED NABS NACHO NACHOS NADIR NADIRS NAGGED NAGS NAH NAIAD NAIADS NAILED NAILS NAIVE NAKED
NAMED NAMELY NAMES NAMING NANA NANAS NANNY NAPE NAPES NAPKIN NAPPED NAPS NARD NARDS NARROW NARY
NASAL NASTY NATAL NATTER NATTY NAUGHT NAUSEA NAVE NAVEL NAVELS NAVES NAVIES NAVY NAW NAY NEAP NEAPS
NEARBY NEARED NEARER NEARLY NEARS NEATEN NEATER NEATLY NEBULA NECKED NECKS NEE NEEDED NEEDS NEEDY
NEGATE NEIGH NEIGHS NEON NEONS NEPHEW NERD NERDS NERDY NERVED NERVES NERVY NESTED NESTER NESTLE
NESTS NETHER NETS NETTED NETTLE NEURAL NEURON NEUTER NEWBIE NEWER NEWEST NEWLY NEWSY NEWTS NIB
NIBBLE NIBS NICELY NICER NICEST NICETY NICHE NICHES NICK NICKED NICKS NIECE NIECES NIFTY NIGGLE NIGH
NIGHTS NIL NIMBLE NIMBLY NIMBUS NINES NINETY NINJA NINJAS NINNY NINTH NINTHS NIPPED NIPPER NIPPY
NIPS NIT NITER NITERS NITRE NITRES NITRIC NITRO NITS NITWIT NIX NIXED NIXES NIXING NOBLER NOBLES
NOBLY NOBODY NODAL NODDED NODES NODS NODULE NOGGIN NOHOW NOISES NOMAD NOMADS NON NONCE NONCES NOODLE
NOOKS NOONS NOOSE NOOSES NOPE NORM NORMS NORTHS NOS NOSED NOSES NOSEY NOSING NOSY NOTARY NOTATE
NOTCH NOTED NOTES NOTIFY NOTING NOTION NOUGAT NOUGHT NOUNS NOVA NOVAS NOVELS NOVENA NOVICE NOZZLE
NTH NUANCE NUB NUBS NUCLEI NUDE NUDGED NUDGES NUDIST NUDITY NUGGET NULL NUMB NUMBED NUMBS NUN NUNS
NURSED NURSES NUTMEG NUTRIA NUTS NUTTY NUZZLE NYLON NYLONS NYMPH NYMPHS
OAF OAFISH OAFS OAKEN OAKS OARED OARING OARS OASES OAST OASTS OATEN OATER OATERS OATHS OATS OBESE
OBEYED OBEYS OBLATE OBLIGE OBLONG OBOE OBOES OBOIST OBSESS OBTAIN OBTUSE OCCULT OCCUPY OCCUR OCCURS
OCEANS OCELOT OCHER OCHERS OCHRE OCHRES OCTAL OCTANE OCTAVE OCTET OCTETS OCULAR ODDER ODDEST ODDITY
ODDLY ODDS ODE ODES ODIOUS ODOR ODORS ODOUR ODOURS OFFAL OFFEND OFFERS OFFICE OFFING OFFSET OFT OGLE
OGLED OGLER OGLERS OGLES OGLING OGRES OGRESS OHM OHMS OHO OILCAN OILED OILER OILERS OILIER OILING
OILS OILY OKAYED OKAYS OKRA OKRAS OLDEN OLDER OLDEST OLDIE OLDIES OLEO OLEOS OLIVES OMEGA OMEGAS
OMELET OMEN OMENS OMITS ONES ONIONS ONLINE ONRUSH ONSIDE ONWARD OOH OOPS OOZED OOZES OOZING OOZY
OPAL OPALS OPAQUE OPENED OPENER OPENLY OPENS OPERAS OPIATE OPINE OPINES OPIUM OPIUMS OPPOSE OPTED
OPTIC OPTICS OPTING OPTION OPTS OPUS ORACLE ORALLY ORALS ORATE ORATES ORATOR ORBITS ORBS ORCA ORCAS
ORDAIN ORDEAL ORDERS ORES ORGANS ORIEL ORIELS ORIENT ORIGIN ORIOLE ORNATE ORNERY ORPHAN ORYX ORYXES
OSIER OSIERS OSPREY OSSIFY OSTLER OTHERS OTTARS OTTERS OUCH OUGHT OUNCES OUST OUSTED OUSTER OUSTS
OUTAGE OUTBID OUTCRY OUTDID OUTDO OUTED OUTFIT OUTFOX OUTGO OUTING OUTLAW OUTLAY OUTLET OUTPUT
OUTRAN OUTRE OUTRUN OUTS OUTSET OUTWIT OVA OVALS OVARY OVATE OVENS OVERDO OVERLY OVERT OVINE OVOID
OWED OWES OWING OWLS OWNED OWNERS OWNING OWNS OXBOW OXBOWS OXEN OXIDE OXIDES OXTAIL OXYGEN OZONE
OZONES
PACED PACER PACERS PACES PACIFY PACING PACKED PACKER PACKET PACKS PACTS PADDED PADDLE PADDY PADRE
PADRES PADS PAEAN PAEANS PAELLA PAGAN PAGANS PAGED PAGER PAGERS PAGES PAGING PAGODA PAH PAILS PAINED
PAINS PAINTS PAIRED PAIRS PALATE PALED PALER PALES PALEST PALING PALL PALLED PALLET PALLID PALLOR
PALLS PALMED PALMS PALS PALSY PALTRY PAMPAS PAMPER PANAMA PANDAS PANDER PANELS PANES PANG PANGS
PANICS PANNED PANS PANSY PANT PANTED PANTRY PANTS PAPA PAPACY PAPAL PAPAS PAPAYA PAPERS PAPERY PAPPY
PAR PARCH PARDON PARE PARED PARER PARERS PARES PARIAH PARING PARISH PARITY PARKA PARKAS PARKED PARKS
PARLAY PARLEY PARLOR PARODY PAROLE PARRY PARS PARSE PARSEC PARSED PARSER PARSES PARSON PARTED PARTLY
PARTS PASSED PASSER PASSES PASTAS PASTED PASTES PASTOR PASTY PATE PATEN PATENS PATENT PATER PATERS
PATES PATHOS PATHS PATINA PATIOS PATOIS PATROL PATRON PATS PATTED PATTEN PATTER PATTY PAUNCH PAUPER
PAUSED PAUSES PAVED PAVER PAVERS PAVES PAVING PAWED PAWING PAWN PAWNED PAWNS PAWS PAX PAYDAY PAYEE
PAYEES PAYER PAYERS PAYING PAYOFF PAYS PEAHEN PEAKED PEAKS PEAKY PEAL PEALED PEALS PEARLS PEARLY
PEARS PEAS PEATY PEC PECANS PECKED PECKS PECS PECTIN PEDALS PEDANT PEDDLE PEEKED PEEKS PEELED PEELER
PEELS PEEPED PEEPER PEEPS PEERED PEERS PEEVE PEEVED PEEVES PEEWEE PEGGED PEGS PELLET PELT PELTED
PELTS PELVIC PELVIS PENAL PENCE PENMAN PENNED PENS PENT PENURY PEON PEONS PEONY PEP PEPPED PEPPY
PEPS PEPTIC PERIL PERILS PERIOD PERISH PERK PERKED PERKS PERKY PERM PERMED PERMIT PERMS PERT PERUSE
PESKY PESO PESOS PESTER PESTLE PESTO PESTOS PESTS PETALS PETARD PETIT PETITE PETREL PETROL PETS
PETTED PETTY PEW PEWEE PEWEES PEWS PEWTER PHASED PHASES PHEW PHIAL PHIALS PHLOEM PHOBIA PHOBIC
PHONED PHONES PHONIC PHONY PHOOEY PHOTON PHOTOS PHRASE PHYSIC PIANOS PIAZZA PIC PICA PICAS PICKED
PICKER PICKET PICKS PICKUP PICKY PICNIC PICOT PICOTS PICS PIDDLE PIDGIN PIECED PIECER PIECES PIED
PIERCE PIERS PIES PIETY PIFFLE PIGGED PIGGY PIGLET PIGPEN PIGS PIGSTY PIKE PIKES PILAFF PILED PILES
PILFER PILING PILLAR PILLED PILLS PILOTS PIMPLE PINCER PINED PINES PINEY PING PINGED PINGS PINING
PINION PINKER PINKIE PINKS PINKY PINNED PINS PINTO PINTOS PINTS PINUP PINY PIOUS PIP PIPED PIPER
PIPERS PIPES PIPING PIPPED PIPS PIQUE PIQUED PIQUES PIRACY PISTE PISTES PISTIL PISTOL PISTON PITA
PITAS PITH PITHS PITHY PITIED PITIES PITMAN PITON PITONS PITS PITTED PIVOT PIVOTS PIXELS PIXIE
PIXIES PIZZAS PLACED PLACER PLACES PLACID PLAGUE PLAICE PLAID PLAIDS PLAINS PLAINT PLAIT PLAITS
PLANAR PLANED PLANER PLANES PLANKS PLANS PLANTS PLAQUE PLASMA PLAT PLATED PLATEN PLATES PLATS PLAYED
PLAYER PLAYS PLAZAS PLEA PLEADS PLEAS PLEAT PLEATS PLEB PLEBE PLEBES PLEBS PLEDGE PLENTY PLENUM
PLIANT PLIED PLIER PLIERS PLIES PLIGHT PLINTH PLODS PLOP PLOPS PLOTS PLOUGH PLOVER PLOW PLOWED PLOWS
PLOY PLOYS PLUCKS PLUCKY PLUGS PLUMB PLUMBS PLUMED PLUMES PLUMPS PLUMS PLUNGE PLUNK PLUNKS PLURAL
PLUSH PLY PLYING POACH PODDED PODIUM PODS POEMS POESY POETIC POETS POI POINTS POISE POISED POISES
POISON POKED POKER POKERS POKES POKEY POKING POKY POLED POLES POLICE POLICY POLING POLISH POLKA
POLKAS POLL POLLED POLLEN POLLS POLO POLOS POLYP POLYPS POMADE POMMEL POMP POMPOM POMPS PONCHO
PONDER PONDS PONIES POODLE POOLED POOLS POOP POOPS POORER POORLY POPE POPES POPLAR POPLIN POPPED
POPPER POPS PORED PORES PORING PORKER POROUS PORTAL PORTED PORTER PORTLY PORTS POSED POSER POSERS
POSES POSEUR POSHER POSIES POSING POSIT POSITS POSSE POSSES POSSUM POSTAL POSTED POSTS POSY POTASH
POTENT POTPIE POTS POTTED POTTER POTTY POUNCE POUNDS POURED POURS POUT POUTED POUTS POUTY POWDER
POWERS POWWOW POX POXES PRAISE PRAM PRAMS PRANCE PRANKS PRATE PRATED PRATER PRATES PRAWNS PRAYED
PRAYER PRAYS PREACH PRECIS PREEN PREENS PREFAB PREFER PREFIX PRELIM PREP PREPAY PREPS PRESET PRESTO
PRETAX PRETTY PREY PREYED PREYS PRICED PRICES PRICEY PRICK PRICKS PRIDED PRIDES PRIED PRIES PRIEST
PRIG PRIGS PRIM PRIMAL PRIMED PRIMER PRIMES PRIMLY PRIMO PRIMOS PRIMS PRINCE PRINTS PRION PRIONS
PRIORS PRIORY PRISMS PRISON PRISSY PRIVET PRIVY PRIZED PRIZES PRO PROBED PROBES PRODS PROFIT PROLIX
PROM PROMO PROMOS PROMPT PROMS PRONE PRONG PRONGS PRONTO PROOFS PROPEL PROPER PROPS PROS PROSY
PROTON PROVED PROVEN PROVES PROW PROWLS PROWS PROXY PRUDE PRUDES PRUNED PRUNES PRYING PSALM PSALMS
PSST PSYCHE PUBLIC PUBS PUCE PUCK PUCKER PUCKS PUDDLE PUDGY PUEBLO PUFFED PUFFER PUFFIN PUFFS PUFFY
PUG PUGS PULLED PULLER PULLET PULLEY PULLS PULP PULPIT PULPS PULPY PULSAR PULSED PULSES PUMA PUMAS
PUMICE PUMMEL PUMPED PUMPER PUMPS PUNDIT PUNIER PUNISH PUNK PUNKS PUNNED PUNNET PUNS PUNT PUNTED
PUNTER PUNTS PUNY PUPA PUPAE PUPAL PUPAS PUPILS PUPPED PUPPET PUPS PUREE PUREES PURELY PURER PUREST
PURGE PURGED PURGES PURIFY PURISM PURIST PURITY PURPLE PURRED PURRS PURSED PURSER PURSES PURSUE
PURVEY PUS PUSHED PUSHER PUSHES PUSHY PUTRID PUTS PUTT PUTTED PUTTER PUTTS PUTTY PYLON PYLONS PYRE
PYRES PYRITE PYTHON
QUACK QUACKS QUAD QUADS QUAFF QUAFFS QUAHOG QUAILS QUAINT QUAKE QUAKED QUAKES QUARK QUARKS QUARRY
QUART QUARTS QUARTZ QUASAR QUASH QUASI QUAVER QUAY QUAYS QUEASY QUEENS QUELL QUELLS QUENCH QUERY
QUESTS QUEUED QUEUES QUICHE QUID QUIDS QUIETS QUILLS QUILTS QUINCE QUINOA QUIP QUIPS QUIRK QUIRKS
QUIRKY QUIT QUITE QUITS QUIVER QUORUM QUOTA QUOTAS QUOTED QUOTES QUOTH
RABBI RABBIS RABBLE RABID RABIES RACED RACER RACERS RACES RACIAL RACILY RACING RACISM RACIST RACKED
RACKET RACKS RACY RAD RADARS RADIAL RADIAN RADII RADIOS RADISH RADIUM RADIUS RADON RADONS RAFFIA
RAFFLE RAFTED RAFTER RAFTS RAGED RAGES RAGGED RAGING RAGLAN RAGOUT RAGS RAGTAG RAH RAIDED RAIDER
RAIDS RAILED RAILS RAINED RAINS RAISED RAISER RAISES RAJAH RAJAHS RAKED RAKER RAKERS RAKES RAKING
RAKISH RALLY RAMBLE RAMEN RAMENS RAMMED RAMPED RAMPS RAMROD RAMS RANCID RANCOR RAND RANDOM RANDS
RANDY RANGED RANGER RANGES RANGY RANKED RANKER RANKLE RANKS RANSOM RANTED RANTER RANTS RAPIDS RAPIER
RAPINE RAPPED RAPPER RAPS RAPT RAPTOR RAREFY RARELY RARER RAREST RARITY RASCAL RASH RASHER RASHES
RASHLY RASP RASPED RASPS RASPY RASTER RATED RATER RATERS RATES RATIFY RATING RATION RATIOS RATS
RATTAN RATTED RATTLE RATTY RAVAGE RAVE RAVED RAVEL RAVELS RAVENS RAVES RAVINE RAVING RAVISH RAWER
RAWEST RAYON RAYONS RAYS RAZE RAZED RAZES RAZING RAZOR RAZORS REACTS READS REALLY REALMS REALS
REALTY REAM REAMED REAMER REAMS REAPED REAPER REAPS REARED REARM REARMS REARS REBAR REBARS REBATE
REBELS REBID REBOOT REBORN REBUFF REBUKE REBUS REBUT REBUTS RECALL RECANT RECAP RECAPS RECAST RECEDE
RECESS RECIPE RECITE RECKON RECOIL RECON RECONS RECOPY RECOUP RECTOR RECUR RECURS RECUT REDDEN
REDEEM REDIAL REDID REDO REDOES REDONE REDOS REDRAW REDREW REDS REDUCE REDUX REEDED REEDS REEDY
REEFED REEFER REEFS REEK REEKED REEKS REELED REELS REEVE REEVED REEVES REF REFERS REFILL REFINE
REFIT REFITS REFLEX REFORM REFS REFUEL REFUGE REFUND REFUSE REFUTE REGAIN REGALE REGARD REGENT
REGGAE REGIME REGION REGRET REGROW REHAB REHABS REHASH REHEAR REHEAT REHIRE REIGNS REINED REINS
REJECT REJOIN RELATE RELAYS RELENT RELET RELICS RELIED RELIEF RELIES RELINE RELISH RELIT RELIVE
RELOAD REM REMADE REMAIN REMAKE REMAND REMARK REMEDY REMIND REMISS REMIT REMITS REMIX REMOLD REMORA
REMOVE RENAL RENAME REND RENDER RENDS RENEGE RENEWS RENNET RENOWN RENTAL RENTED RENTER RENTS REOPEN
REP REPACK REPAID REPAST REPAVE REPAY REPAYS REPEAL REPEL REPELS REPENT REPINE REPLAY REPORT REPOSE
REPOST REPS REPUTE RERAN REREAD RERUN RERUNS RESALE RESAT RESCUE RESEAL RESEAT RESECT RESEED RESELL
RESEND RESENT RESETS RESEW RESIDE RESIGN RESIN RESINS RESIST RESIT RESITS RESOLD RESOLE RESORT RESOW
RESTED RESTS RESUME RETAIN RETAKE RETCH RETELL RETEST RETIE RETIES RETINA RETIRE RETOLD RETOOK
RETOOL RETORT RETRO RETROD RETROS RETRY RETUNE RETYPE REUSE REUSED REUSES REV REVAMP REVEAL REVEL
REVELS REVERB REVERE REVERT REVIEW REVILE REVISE REVIVE REVOKE REVOLT REVS REVUE REVUES REVVED
REWARD REWIND REWIRE REWORD REWORK RHEA RHEAS RHESUS RHEUMY RHINOS RHOMB RHOMBS RHYMED RHYMES RHYTHM
RIAL RIALS RIBALD RIBBED RIBS RICED RICER RICERS RICES RICHER RICHES RICHLY RICING RICK RICKS RID
RIDDEN RIDERS RIDES RIDGED RIDGES RIDING RIDS RIFE RIFER RIFF RIFFED RIFFLE RIFFS RIFLE RIFLED
RIFLES RIFTS RIGGED RIGGER RIGHTS RIGOUR RIGS RILE RILED RILES RILING RIME RIMED RIMES RIMING RIMMED
RIMS RINDS RINGER RINGS RINKS RINSED RINSES RIOTED RIOTER RIOTS RIPELY RIPEN RIPENS RIPER RIPEST
RIPPED RIPPER RIPPLE RIPS RIPSAW RISER RISERS RISES RISING RISKED RISKS RISQUE RITES RITUAL RITZ
RITZY RIVALS RIVE RIVEN RIVERS RIVET RIVETS ROACH ROADIE ROADS ROAMED ROAMER ROAMS ROAN ROANS ROARED
ROARER ROARS ROASTS ROB ROBBED ROBBER ROBED ROBES ROBING ROBINS ROBOTS ROBS ROBUST ROC ROCKED ROCKER
ROCKS ROCOCO ROCS RODENT RODEOS RODS ROE ROES ROGUE ROGUES ROIL ROILED ROILS ROLES ROLLED ROLLER
ROLLS ROMP ROMPED ROMPER ROMPS RONDO RONDOS ROOFED ROOFER ROOFS ROOKIE ROOKS ROOMED ROOMS ROOST
ROOSTS ROOTED ROOTER ROOTS ROPED ROPER ROPERS ROPES ROPEY ROPING ROPY ROSARY ROSES ROSIER ROSILY
ROSTER ROTA ROTARY ROTAS ROTATE ROTE ROTES ROTOR ROTORS ROTS ROTTED ROTTEN ROTTER ROTUND ROUBLE
ROUGE ROUGED ROUGES ROUGHS ROUNDS ROUSE ROUSED ROUSES ROUT ROUTED ROUTER ROUTES ROUTS ROVE ROVED
ROVERS ROVES ROVING ROWAN ROWANS ROWDY ROWED ROWER ROWERS ROWING ROWS ROYALS RUBBED RUBBER RUBBLE
RUBE RUBES RUBIES RUBRIC RUBS RUCKUS RUDDER RUDDY RUDELY RUDER RUDEST RUE RUED RUEFUL RUES RUFF
RUFFLE RUFFS RUGBY RUGGED RUGS RUINED RUING RUINS RULED RULERS RULES RULING RUM RUMBA RUMBAS RUMBLE
RUMOR RUMORS RUMOUR RUMP RUMPLE RUMPS RUMPUS RUMS RUNE RUNES RUNGS RUNIC RUNLET RUNNEL RUNNER RUNNY
RUNOFF RUNS RUNT RUNTS RUNWAY RUPEE RUPEES RUSE RUSES RUSHED RUSHES RUSTED RUSTIC RUSTLE RUSTS RUTS
RUTTED RUTTY
SABER SABERS SABLE SABLES SABRE SABRES SAC SACHET SACKED SACKS SACRAL SACRED SACS SADDEN SADDER
SADISM SADIST SADLY SAFARI SAFELY SAFER SAFES SAFEST SAFETY SAGAS SAGELY SAGES SAGGED SAGGY SAGO
SAGOS SAGS SAILED SAILS SAINTS SAKE SAKES SALADS SALAMI SALARY SALES SALINE SALIVA SALLOW SALLY
SALONS SALOON SALSA SALSAS SALTED SALTER SALTS SALUTE SALVE SALVED SALVER SALVES SALVO SALVOS SAMBA
SAMBAS SAMPAN SAMPLE SANDED SANDER SANDS SANELY SANER SANEST SANITY SANS SAPPED SAPPER SAPPY SAPS
SARGE SARGES SARI SARIS SARONG SASH SASHAY SASHES SASS SASSED SASSES SASSY SATE SATED SATEEN SATES
SATING SATINS SATINY SATIRE SATRAP SATYR SATYRS SAUCED SAUCES SAUCY SAUNA SAUNAS SAUTE SAUTES SAVAGE
SAVANT SAVED SAVER SAVERS SAVES SAVING SAVIOR SAVOR SAVORS SAVORY SAVOUR SAVOY SAVOYS SAVVY SAWED
SAWING SAWN SAWS SAWYER SAX SAXES SAYING SAYS SCAB SCABS SCALAR SCALD SCALDS SCALED SCALES SCALP
SCALPS SCALY SCAM SCAMP SCAMPI SCAMPS SCAMS SCANS SCANT SCANTS SCANTY SCARAB SCARCE SCARED SCARES
SCARFS SCARP SCARPS SCARS SCARY SCAT SCATHE SCENES SCENIC SCENTS SCHEMA SCHEME SCHISM SCION SCIONS
SCOFF SCOFFS SCOLDS SCONCE SCONES SCOOPS SCOOT SCOOTS SCOPE SCOPED SCOPES SCORCH SCORED SCORER
SCORES SCORN SCORNS SCOTCH SCOUR SCOURS SCOUTS SCOW SCOWL SCOWLS SCOWS SCRAM SCRAMS SCRAPE SCRAPS
SCRAWL SCREAM SCREE SCREED SCREEN SCREES SCREWS SCRIBE SCRIM SCRIMP SCRIMS SCRIP SCRIPS SCRIPT SCROD
SCRODS SCROLL SCRUBS SCRUFF SCRUM SCRUMS SCUBA SCUBAS SCUD SCUDS SCUFF SCUFFS SCULL SCULLS SCULPT
SCUM SCUMS SCURRY SCURVY SCYTHE SEABED SEALED SEALER SEALS SEAMAN SEAMED SEAMEN SEAMS SEAMY SEANCE
SEAR SEARCH SEARED SEARS SEAS SEATED SEATER SEATS SEAWAY SEC SECANT SECEDE SECS SECT SECTOR SECTS
SECURE SEDAN SEDANS SEDATE SEDGE SEDGES SEDGY SEDUCE SEEDED SEEDER SEEDS SEEDY SEEING SEEKER SEEKS
SEEMED SEEMLY SEEMS SEEP SEEPED SEEPS SEER SEERS SEES SEESAW SEETHE SEIZED SEIZES SELDOM SELECT
SELFIE SELLER SELLS SELVES SENATE SENDER SENDS SENILE SENOR SENORA SENORS SENSED SENSES SENSOR
SENTRY SEPAL SEPALS SEPIA SEPIAS SEPSIS SEPTET SEPTIC SEQUEL SEQUIN SERA SERAPE SERAPH SERE SERENE
SERF SERFS SERGE SERGES SERIAL SERIES SERIF SERIFS SERMON SERUM SERUMS SERVAL SERVED SERVER SERVES
SERVO SERVOS SESAME SETS SETTEE SETTER SETTLE SETUP SETUPS SEVENS SEVER SEVERE SEVERS SEWAGE SEWED
SEWER SEWERS SEWING SEWN SEWS SEXTET SEXTON SHABBY SHACKS SHADED SHADES SHADOW SHAFT SHAFTS SHAGGY
SHAKEN SHAKER SHAKES SHAKY SHALE SHALES SHALT SHAM SHAMAN SHAME SHAMED SHAMES SHAMS SHANK SHANKS
SHANTY SHAPED SHAPER SHAPES SHARD SHARDS SHARED SHARER SHARES SHARKS SHAVED SHAVEN SHAVER SHAVES
SHAWLS SHEAF SHEAR SHEARS SHEATH SHEAVE SHEDS SHEEN SHEENS SHEERS SHEETS SHEIK SHEIKS SHEKEL SHELLS
SHELVE SHERPA SHERRY SHIED SHIELD SHIER SHIES SHIEST SHIFTS SHIFTY SHILL SHILLS SHIM SHIMMY SHIMS
SHINED SHINER SHINES SHINS SHIPS SHIRE SHIRES SHIRK SHIRKS SHIRTS SHIVER SHOALS SHOAT SHOATS SHOCKS
SHOD SHODDY SHOES SHOO SHOOK SHOOS SHOOTS SHOPS SHORED SHORES SHORN SHORTS SHOTS SHOULD SHOUTS SHOVE
SHOVED SHOVEL SHOVES SHOWER SHOWN SHOWS SHOWY SHRANK SHRED SHREDS SHREW SHREWD SHREWS SHRIEK SHRIFT
SHRIKE SHRILL SHRIMP SHRINE SHRINK SHROUD SHRUBS SHRUGS SHRUNK SHUCK SHUCKS SHUN SHUNS SHUNT SHUNTS
SHUSH SHUTS SHYER SHYLY SIB SIBS SIC SICKEN SICKER SICKLE SICKLY SIDES SIDING SIDLE SIDLED SIDLES
SIEGED SIEGES SIENNA SIERRA SIESTA SIEVE SIEVED SIEVES SIFTED SIFTER SIFTS SIGHED SIGHS SIGHTS SIGMA
SIGMAS SIGNAL SIGNED SIGNER SIGNET SIGNS SILAGE SILICA SILKEN SILKS SILLS SILO SILOS SILTS SILTY SIM
SIMIAN SIMILE SIMMER SIMPER SIMPLY SIMS SINE SINES SINEW SINEWS SINEWY SINFUL SINGE SINGED SINGES
SINGLE SINGLY SINGS SINKER SINKS SINNED SINNER SINS SINUS SIPHON SIPPED SIPS SIR SIRE SIRED SIRENS
SIRES SIRING SIRS SIS SISAL SISALS SISSY SITAR SITARS SITCOM SITED SITES SITING SITS SITTER SIXES
SIXTHS SIZED SIZES SIZING SIZZLE SKA SKATED SKATER SKATES SKEIN SKEINS SKETCH SKEW SKEWED SKEWER
SKEWS SKIDS SKIED SKIER SKIERS SKIES SKIFF SKIFFS SKIING SKILLS SKIMPY SKIMS SKINNY SKINS SKIPS
SKIRTS SKIS SKIT SKITS SKULK SKULKS SKULLS SKUNK SKUNKS SKYCAP SLABS SLACK SLACKS SLAG SLAGS SLAIN
SLAKE SLAKED SLAKES SLALOM SLAMS SLANTS SLAPS SLASH SLAT SLATED SLATER SLATES SLATS SLAVE SLAVED
SLAVER SLAVES SLAW SLAWS SLAY SLAYER SLAYS SLEAZE SLEAZY SLEDGE SLEDS SLEEPS SLEEPY SLEETS SLEETY
SLEIGH SLEUTH SLEW SLEWED SLEWS SLICED SLICER SLICES SLICKS SLIDER SLIDES SLIER SLIEST SLIGHT SLILY
SLIMED SLIMES SLIMS SLIMY SLINGS SLINK SLINKS SLIPS SLIT SLITS SLIVER SLOB SLOBS SLOE SLOES SLOG
SLOGAN SLOGS SLOOP SLOOPS SLOP SLOPED SLOPES SLOPPY SLOPS SLOSH SLOTHS SLOTS SLOUCH SLOUGH SLOVEN
SLOWED SLOWER SLOWLY SLOWS SLUDGE SLUE SLUGS SLUICE SLUM SLUMP SLUMPS SLUMS SLUNG SLUNK SLUR SLURP
SLURPS SLURRY SLURS SLUSH SLUSHY SLYER SLYLY SMACK SMACKS SMARMY SMARTS SMARTY SMEAR SMEARS SMELLS
SMELLY SMELT SMELTS SMILED SMILES SMILEY SMIRCH SMIRK SMIRKS SMITE SMITES SMITH SMITHS SMITHY SMOCK
SMOCKS SMOG SMOGS SMOKED SMOKER SMOKES SMOKY SMOOCH SMOOTH SMOTE SMUDGE SMUG SMUGLY SNACKS SNAG
SNAGS SNAILS SNAKED SNAKES SNAKY SNAPPY SNAPS SNARED SNARES SNARLS SNATCH SNAZZY SNEAKS SNEAKY
SNEERS SNEEZE SNIDE SNIFFS SNIPE SNIPED SNIPES SNIPPY SNIPS SNIT SNITCH SNITS SNIVEL SNOB SNOBBY
SNOBS SNOOP SNOOPS SNOOTY SNOOZE SNORED SNORER SNORES SNORTS SNOT SNOTS SNOUTS SNOWED SNOWS SNUB
SNUBS SNUCK SNUFF SNUFFS SNUGLY SOAKED SOAKS SOAPED SOAPS SOAPY SOARED SOARS SOBBED SOBER SOBS
SOCCER SOCIAL SOCKED SOCKS SOD SODAS SODDED SODDEN SODIUM SODS SOFAS SOFTEN SOFTER SOFTIE SOFTLY
SOGGY SOILED SOILS SOIREE SOL SOLACE SOLDER SOLED SOLELY SOLEMN SOLES SOLIDS SOLING SOLO SOLOED
SOLOS SOLUTE SOLVED SOLVER SOLVES SOMBER SOMBRE SONARS SONATA SONGS SONIC SONS SOONER SOOTH SOOTHE
SOOTS SOOTY SOP SOPPED SOPPY SOPS SORBET SORDID SORELY SORER SOREST SORREL SORROW SORTED SORTER
SORTIE SORTS SOT SOTS SOUGH SOUGHS SOUGHT SOULS SOUNDS SOUPS SOUPY SOURCE SOURED SOURER SOURLY SOURS
SOVIET SOWED SOWER SOWERS SOWING SOWS SOY SOYS SPACED SPACER SPACES SPADES SPAM SPAMS SPANS SPAR
SPARED SPARER SPARES SPARKS SPARS SPARSE SPAS SPASM SPASMS SPAT SPATE SPATES SPATHE SPATS SPAWN
SPAWNS SPAY SPAYED SPAYS SPEAKS SPEARS SPEC SPECIE SPECK SPECKS SPECS SPED SPEECH SPEEDS SPEEDY
SPELLS SPELT SPENCE SPENDS SPEW SPEWED SPEWS SPHERE SPHINX SPICED SPICES SPICY SPIED SPIEL SPIELS
SPIES SPIGOT SPIKED SPIKES SPIKY SPILLS SPILT SPINAL SPINES SPINET SPINS SPINY SPIRED SPIRES SPIT
SPITE SPITED SPITES SPITS SPLAT SPLAY SPLAYS SPLEEN SPLICE SPLINE SPLINT SPLITS SPOILS SPOILT SPOKEN
SPOKES SPONGE SPONGY SPOOF SPOOFS SPOOK SPOOKS SPOOKY SPOOL SPOOLS SPOONS SPORE SPORES SPORTS SPORTY
SPOTS SPOTTY SPOUSE SPOUT SPOUTS SPRAIN SPRANG SPRAT SPRATS SPRAWL SPRAYS SPREE SPREES SPRIER SPRIG
SPRIGS SPRIT SPRITE SPRITS SPRUCE SPRUNG SPRY SPUD SPUDS SPUME SPUMES SPUNKY SPURN SPURNS SPURS
SPURT SPURTS SPYING SQUAB SQUABS SQUADS SQUALL SQUASH SQUAT SQUATS SQUAWK SQUEAK SQUEAL SQUIDS
SQUINT SQUIRE SQUIRM SQUIRT SQUISH STAB STABLY STABS STACKS STAFFS STAGED STAGES STAGS STAGY STAID
STAINS STAIRS STAKED STAKES STALED STALER STALES STALKS STALLS STAMEN STAMPS STANCE STANCH STANDS
STANK STANZA STAPLE STARCH STARED STARER STARES STARRY STARS STARTS STARVE STASH STASIS STAT STATED
STATES STATIC STATOR STATS STATUS STAVE STAVED STAVES STAYED STAYS STEAD STEADS STEADY STEAKS STEALS
STEAMS STEAMY STEEDS STEELS STEELY STEEPS STEERS STEIN STEINS STELE STELES STEMS STENCH STENO STENOS
STENT STENTS STEPPE STEPS STEREO STERNA STERNS STEROL STEWED STEWS STICKS STICKY STIES STIFLE STIGMA
STILE STILES STILLS STILT STILTS STINGS STINGY STINK STINKS STINKY STINT STINTS STIRS STITCH STOATS
STOCKS STOCKY STODGY STOIC STOICS STOKE STOKED STOKER STOKES STOLEN STOLES STOLID STOMA STOMAS
STOMPS STONED STONER STONES STONY STOOGE STOOLS STOOPS STOPS STORED STORES STORKS STORMS STORMY
STOUP STOUPS STOUTS STOVES STOW STOWED STOWS STRAFE STRAIT STRAND STRAPS STRATA STRAWS STRAY STRAYS
STREAK STRESS STREW STREWN STREWS STRIA STRIAE STRICT STRIFE STRIKE STRIPS STRIVE STROBE STRODE
STROKE STROLL STROVE STRUCK STRUM STRUMS STRUNG STRUT STRUTS STUB STUBBY STUBS STUCCO STUD STUDIO
STUDS STUFF STUFFS STUFFY STUMPS STUMPY STUNG STUNK STUNS STUNT STUNTS STUPID STUPOR STURDY STY STYE
STYES STYLED STYLES STYLUS STYMIE SUAVE SUB SUBBED SUBDUE SUBLET SUBMIT SUBS SUBSET SUBTLE SUBTLY
SUBURB SUBWAY SUCK SUCKED SUCKER SUCKLE SUCKS SUDDEN SUDS SUDSY SUE SUED SUEDE SUEDES SUES SUET
SUETS SUFFER SUFFIX SUGARS SUGARY SUING SUITED SUITES SUITOR SUITS SULFUR SULK SULKED SULKS SULKY
SULLEN SULLY SULTAN SULTRY SUMMED SUMMIT SUMMON SUMO SUMP SUMPS SUMS SUNDAE SUNDER SUNDRY SUNKEN
SUNLIT SUNNED SUNS SUNTAN SUP SUPERB SUPINE SUPPED SUPPLE SUPPLY SUPS SURELY SURER SUREST SURETY
SURFED SURFER SURFS SURGE SURGED SURGES SURLY SURREY SURTAX SURVEY SUSHI SUTLER SUTURE SVELTE SWAB
SWABS SWAG SWAGS SWAIN SWAINS SWALE SWALES SWAM SWAMI SWAMIS SWAMPS SWAMPY SWANK SWANKY SWANS SWAPS
SWARD SWARDS SWARMS SWAT SWATCH SWATH SWATHE SWATHS SWATS SWAYED SWAYS SWEARS SWEATS SWEATY SWEEPS
SWEETS SWELLS SWERVE SWIFTS SWIG SWIGS SWILL SWILLS SWIMS SWINE SWINES SWINGS SWIPE SWIPED SWIPES
SWIRLS SWISH SWITCH SWIVEL SWOON SWOONS SWOOPS SWORDS SWORN SWUM SWUNG SYLPH SYLPHS SYLVAN SYMBOL
SYNOD SYNODS SYNTAX SYRUPS SYRUPY SYSTEM
TABBED TABBY TABLED TABLES TABLET TABOO TABOOS TABOR TABS TACIT TACK TACKED TACKLE TACKS TACKY TACO
TACOS TACT TACTIC TAD TADS TAFFY TAGGED TAGS TAIGA TAIGAS TAILED TAILS TAINT TAINTS TAKER TAKERS
TAKES TAKING TALC TALCS TALCUM TALES TALKED TALKER TALKS TALLER TALLOW TALLY TALONS TAM TAMALE TAMED
TAMELY TAMER TAMERS TAMES TAMEST TAMING TAMP TAMPED TAMPER TAMPS TAMS TANDEM TANG TANGLE TANGO
TANGOS TANGS TANGY TANKED TANKER TANKS TANNED TANNER TANNIN TANS TANTRA TAPED TAPER TAPERS TAPES
TAPING TAPIR TAPIRS TAPPED TAPS TARDY TARE TARES TARGET TARIFF TARMAC TARN TARNS TARO TAROS TAROT
TAROTS TARP TARPON TARPS TARRED TARRY TARS TARSAL TARTAN TARTAR TARTLY TARTS TASER TASERS TASKED
TASKS TASSEL TASTED TASTER TASTES TAT TATER TATERS TATS TATTED TATTER TATTLE TATTOO TATTY TAU TAUGHT
TAUNT TAUNTS TAUPE TAUPES TAUS TAUTEN TAUTER TAUTLY TAVERN TAWDRY TAWNY TAXED TAXES TAXI TAXIED
TAXING TAXIS TEACUP TEAK TEAKS TEALS TEAMED TEAMS TEARED TEARS TEARY TEAS TEASED TEASEL TEASER
TEASES TEAT TEATS TECH TECHS TECHY TEDDY TEDIUM TEED TEEING TEEM TEEMED TEEMS TEENS TEENY TEEPEE
TEES TEETER TEETHE TELLER TELLS TEMP TEMPER TEMPI TEMPOS TEMPS TEMPTS TENANT TENDED TENDER TENDON
TENDS TENET TENETS TENNER TENON TENONS TENORS TENPIN TENS TENSED TENSER TENSES TENTED TENTHS TENTS
TENURE TEPEE TEPEES TEPID TERMED TERMS TERN TERNS TERRA TERROR TERSE TESTED TESTER TESTS TESTY
TETHER TETRA TETRAS TEXTED TEXTS THANE THANES THANKS THATCH THAWED THAWS THEE THEFT THEFTS THEIRS
THEISM THEIST THEMES THENCE THEORY THESES THESIS THETA THETAS THIEVE THIGH THIGHS THINE THINGS
THINKS THINS THIRDS THIRST THIRTY THO THONG THONGS THORAX THORNS THORNY THOU THOUGH THRALL THRASH
THREAT THREES THRESH THRICE THRIFT THRILL THRIVE THROB THROBS THROES THRONG THROWN THROWS THRU THRUM
THRUMS THRUSH THRUST THUD THUDS THUG THUGS THUMBS THUMP THUMPS THWACK THWART THY THYME THYMES TIARAS
TIBIA TIBIAS TIC TICKED TICKER TICKLE TICKS TICS TIDBIT TIDED TIDES TIDIED TIDIER TIDIES TIDILY
TIDING TIED TIERED TIERS TIES TIFF TIFFS TIGERS TIKI TILDE TILDES TILED TILER TILERS TILES TILING
TILLER TILTED TILTS TIMBRE TIMED TIMELY TIMERS TIMES TIMING TINDER TINE TINEA TINEAS TINES TING
TINGE TINGED TINGES TINGLE TINGS TINIER TINKER TINKLE TINNED TINNY TINS TINTED TINTS TIPPED TIPPER
TIPPLE TIPS TIPSY TIPTOE TIPTOP TIRADE TIRES TIRING TIS TISANE TISSUE TITAN TITANS TITER TITERS
TITHE TITHED TITHES TITIAN TITLED TITLES TITTER TITTLE TOADS TOADY TOASTS TOASTY TOCSIN TODDLE TODDY
TOECAP TOED TOEING TOES TOFF TOFFEE TOFFS TOFU TOG TOGAS TOGGLE TOGS TOILED TOILER TOILS TOKE TOKED
TOKENS TOKES TOKING TOLLED TOLLS TOM TOMBOY TOMBS TOMCAT TOME TOMES TOMS TOMTIT TONAL TONED TONER
TONERS TONES TONG TONGS TONGUE TONICS TONING TONNE TONNES TONS TONSIL TONY TOOLED TOOLS TOOT TOOTED
TOOTHS TOOTHY TOOTLE TOOTS TOPAZ TOPE TOPER TOPERS TOPES TOPICS TOPPED TOPPER TOPPLE TOPS TOQUE
TOQUES TOR TORERO TORPID TORPOR TORQUE TORRID TORS TORSO TORSOS TORT TORTE TORTES TORTS TORUS TOSSED
TOSSER TOSSES TOSSUP TOTALS TOTE TOTED TOTEMS TOTES TOTING TOTS TOTTED TOTTER TOUCAN TOUCHE TOUCHY
TOUPEE TOURED TOURS TOUSLE TOUT TOUTED TOUTS TOWARD TOWED TOWELS TOWERS TOWING TOWNS TOWS TOXIC
TOXIN TOXINS TOYED TOYING TOYS TRACED TRACER TRACES TRACKS TRACT TRACTS TRADED TRADER TRADES TRAGIC
TRAILS TRAINS TRAITS TRAM TRAMP TRAMPS TRAMS TRANCE TRAPS TRASH TRASHY TRAUMA TRAWL TRAWLS TRAYS
TREADS TREATS TREATY TREBLE TREED TREES TREK TREKS TREMOR TRENCH TRENDS TRENDY TREPAN TRESS TREY
TREYS TRIAD TRIADS TRIAGE TRIALS TRIBAL TRIBES TRICE TRICES TRICKS TRICKY TRICOT TRIED TRIER TRIERS
TRIES TRIFLE TRIG TRIGS TRIKE TRIKES TRILBY TRILL TRILLS TRIMLY TRIMS TRINE TRINES TRIOS TRIPE
TRIPES TRIPLE TRIPOD TRIPS TRITE TRITON TRIVET TRIVIA TROD TROIKA TROLLS TROOPS TROPE TROPES TROPHY
TROPIC TROTH TROTHS TROTS TROUGH TROUPE TROUTS TROVE TROVES TROWEL TRUANT TRUCES TRUCKS TRUDGE TRUER
TRUEST TRUISM TRULY TRUMP TRUMPS TRUNKS TRUSS TRUSTS TRUSTY TRUTHS TRYING TRYST TRYSTS TSAR TSARS
TSETSE TUBAL TUBAS TUBBY TUBED TUBER TUBERS TUBES TUBING TUBS TUCKED TUCKS TUFT TUFTED TUFTS TUFTY
TUGGED TUGS TULIPS TUMBLE TUMMY TUMOUR TUMULT TUN TUNAS TUNDRA TUNED TUNERS TUNES TUNEUP TUNIC
TUNICS TUNING TUNS TURBAN TURBID TURBO TURBOS TURBOT TUREEN TURF TURFS TURGID TURKEY TURNED TURNER
TURNS TURRET TUSKER TUSKS TUSSLE TUT TUTORS TUTS TUTTED TUTU TUTUS TUX TUXEDO TUXES TWANG TWANGS
TWANGY TWEAK TWEAKS TWEE TWEED TWEEDS TWEET TWEETS TWELVE TWENTY TWERP TWERPS TWICE TWIGGY TWIGS
TWILL TWILLS TWINED TWINES TWINGE TWINS TWIRLS TWISTS TWISTY TWIT TWITCH TWITS TWOS TYCOON TYING
TYKE TYKES TYPED TYPES TYPHUS TYPIFY TYPING TYPIST TYRANT TYRE TYRES TYRO TYROS
UDDER UDDERS UGH UGLIER ULCER ULCERS ULSTER ULTRA ULTRAS UMBER UMBERS UMBRA UMBRAS UMLAUT UMP UMPIRE
UMPS UMS UNABLE UNBEND UNBENT UNBIND UNBOLT UNBORN UNCLES UNCOIL UNCORK UNCURL UNDEAD UNDID UNDIES
UNDOES UNDONE UNDUE UNDULY UNEASE UNEASY UNEVEN UNFAIR UNFED UNFIT UNFOLD UNFURL UNHAND UNHOLY
UNHOOK UNHURT UNIFY UNIONS UNIQUE UNISEX UNISON UNITED UNITES UNITS UNITY UNJUST UNKIND UNLACE
UNLESS UNLIKE UNLIT UNLOAD UNLOCK UNMADE UNMAKE UNMASK UNMET UNPACK UNPAID UNPIN UNPINS UNPLUG
UNREAD UNREAL UNREEL UNREST UNRIPE UNROLL UNRULY UNSAFE UNSAID UNSEAL UNSEAT UNSEEN UNSENT UNSET
UNSOLD UNSUNG UNSURE UNTIDY UNTIED UNTIES UNTO UNTOLD UNTRUE UNUSED UNVEIL UNWARY UNWED UNWELL
UNWIND UNWISE UNWORN UNWRAP UNZIP UNZIPS UPBEAT UPDATE UPEND UPENDS UPHELD UPHILL UPHOLD UPKEEP
UPLAND UPLIFT UPLOAD UPPERS UPPITY UPRISE UPROAR UPROOT UPS UPSETS UPSHOT UPSIDE UPTAKE UPTOWN
UPTURN UPWARD URBANE URCHIN UREA UREAS UREMIA URGED URGENT URGES URGING URINAL URNS URSINE USABLE
USAGE USAGES USED USEFUL USERS USES USHERS USING USURER USURP USURPS USURY UTERUS UTMOST UTOPIA
UTTERS
VAC VACANT VACATE VACS VACUUM VAGARY VAGUE VAINER VAINLY VALES VALET VALETS VALISE VALOR VALORS
VALOUR VALUED VALUES VALVE VALVES VAMP VAMPS VANDAL VANES VANISH VANITY VANS VAPID VAPOR VAPORS
VAPOUR VARIED VARIES VARLET VASES VASSAL VASTER VASTLY VATS VAULTS VEAL VEALS VECTOR VEERED VEERS
VEGAN VEGANS VEGGIE VEILED VEILS VEINED VEINS VEINY VELD VELDS VELDT VELDTS VELLUM VELOUR VENAL
VENDOR VENEER VENIAL VENOM VENOMS VENOUS VENTED VENTS VENUE VENUES VERBAL VERBS VERGE VERGED VERGER
VERGES VERIFY VERILY VERITY VERMIN VERNAL VERSED VERSES VERSUS VERTEX VESSEL VESTAL VESTED VESTRY
VESTS VETO VETOED VETOES VETS VETTED VEX VEXED VEXES VEXING VIA VIABLE VIAL VIALS VIBE VIBES VICAR
VICARS VICE VICES VICTIM VICTOR VIDEOS VIE VIED VIES VIEWED VIEWER VIEWS VIGIL VIGILS VIGOR VIGORS
VIGOUR VIKING VILER VILEST VILIFY VILLAS VIM VIMS VINES VINY VINYL VINYLS VIOL VIOLAS VIOLS VIPERS
VIRAGO VIRAL VIRGIN VIRILE VIRTUE VIRUS VISA VISAGE VISAS VISCID VISE VISES VISION VISITS VISOR
VISORS VISTA VISTAS VISUAL VITALS VIXEN VIXENS VIZIER VOCAL VOCALS VODKA VODKAS VOGUE VOGUES VOICED
VOICES VOID VOIDED VOIDS VOLE VOLES VOLLEY VOLT VOLTS VOLUME VOODOO VORTEX VOTARY VOTED VOTER VOTERS
VOTES VOTING VOTIVE VOUCH VOWED VOWELS VOWING VOWS VOYAGE VULGAR VYING
WACKY WAD WADDED WADDLE WADED WADER WADERS WADES WADING WADS WAFERS WAFFLE WAFT WAFTED WAFTS WAGED
WAGER WAGERS WAGES WAGGED WAGGLE WAGING WAGONS WAGS WAIF WAIFS WAILED WAILS WAISTS WAITED WAITER
WAITS WAIVE WAIVED WAIVER WAIVES WAKED WAKEN WAKENS WAKES WAKING WALE WALES WALKED WALKER WALKS
WALLED WALLET WALLOP WALLOW WALLS WALRUS WAMPUM WAN WANDS WANE WANED WANES WANING WANLY WANNA WANTED
WANTON WANTS WAPITI WAR WARBLE WARDED WARDEN WARDER WARDS WARILY WARMED WARMER WARMLY WARMS WARMTH
WARNED WARNS WARP WARPED WARPS WARRED WARREN WARS WART WARTS WARTY WARY WASHED WASHER WASHES WASHY
WASPS WASTED WASTER WASTES WATERS WATERY WATT WATTLE WATTS WAVED WAVER WAVERS WAVES WAVING WAVY
WAXED WAXEN WAXES WAXING WAXY WAYLAY WAYS WEAKEN WEAKER WEAKLY WEAL WEALS WEALTH WEAN WEANED WEANS
WEAPON WEARER WEARS WEAVED WEAVER WEAVES WEBBED WEBS WEDDED WEDGED WEDGES WEDS WEE WEEDED WEEDER
WEEDS WEEDY WEEING WEEKLY WEEKS WEENY WEEP WEEPER WEEPS WEEPY WEES WEEVIL WEFT WEFTS WEIGHS WEIGHT
WEIR WEIRDO WEIRS WELD WELDED WELDER WELDS WELLED WELLS WELT WELTED WELTER WELTS WEN WENCH WEND
WENDED WENDS WENS WETS WETTED WETTER WHACK WHACKS WHALER WHALES WHARF WHARFS WHEATS WHEELS WHEEZE
WHEEZY WHELK WHELKS WHELP WHELPS WHENCE WHET WHETS WHEY WHEYS WHIFF WHIFFS WHILED WHILES WHILST WHIM
WHIMS WHIMSY WHINE WHINED WHINER WHINES WHINNY WHINY WHIPS WHIR WHIRLS WHIRS WHISKS WHIST WHISTS
WHIT WHITEN WHITER WHITES WHITS WHIZ WHOA WHOLLY WHOOP WHOOPS WHOOSH WHORL WHORLS WHYS WICKED WICKER
WICKET WICKS WIDELY WIDEN WIDENS WIDER WIDEST WIDGET WIDOW WIDOWS WIDTHS WIELD WIELDS WIENER WIGGED
WIGGLE WIGHT WIGHTS WIGS WIGWAM WILDER WILDLY WILE WILED WILES WILIER WILING WILL WILLED WILLOW
WILLS WILTED WILTS WIMP WIMPS WIMPY WINCE WINCED WINCES WINCH WINDED WINDER WINDS WINED WINERY WINES
WINGED WINGER WINGS WINING WINKED WINKER WINKS WINNER WINNOW WINS WINTRY WIPED WIPER WIPERS WIPES
WIPING WIRED WIRES WIRING WIRY WISELY WISER WISEST WISHED WISHES WISP WISPS WISPY WITHER WITHIN WITS
WITTY WIVES WOBBLE WOBBLY WOE WOEFUL WOES WOK WOKEN WOKS WOLVES WOMBAT WONT WONTS WOO WOODEN WOODS
WOODY WOOED WOOER WOOERS WOOF WOOFED WOOFER WOOFS WOOING WOOLEN WOOLLY WOOLS WOOLY WOOS WOOZY WORDED
WORDS WORDY WORKED WORKER WORKS WORLDS WORMED WORMS WORMY WORSEN WORTHS WORTHY WOUNDS WOVE WOW WOWED
WOWING WOWS WRACK WRACKS WRAITH WRAPS WRATH WRATHS WREATH WRECKS WRENCH WRENS WREST WRESTS WRETCH
WRIGHT WRING WRINGS WRISTS WRIT WRITER WRITES WRITHE WRITS WRONGS WRUNG WRY WRYLY
YACHTS YAHOO YAHOOS YAKKED YAKS YAMMER YAMS YANKED YANKS YAP YAPPED YAPS YARDS YARNS YARROW YAWL
YAWLS YAWNED YAWNS YEA YEAH YEARLY YEARNS YEARS YEASTS YEASTY YELLED YELLS YELP YELPED YELPS YEN
YENS YEOMAN YEOMEN YEP YETI YETIS YEW YEWS YIELDS YIN YINS YIP YIPPED YIPPEE YIPS YODEL YODELS YOGA
YOGAS YOGI YOGIS YOGURT YOKE YOKED YOKEL YOKELS YOKES YOKING YOLKS YON YONDER YORE YOURS YOUTHS YOWL
YOWLS YUCCA YUCCAS YUCK YUCKY YULE YULES YUM YUMMY YUP YURT YURTS
ZAFTIG ZANDER ZANY ZAPPED ZAPPER ZAPS ZEAL ZEALOT ZEALS ZEBRAS ZENITH ZEPHYR ZEROED ZEROES ZEROS
ZESTED ZESTS ZESTY ZETA ZETAS ZIGZAG ZING ZINGED ZINGER ZINGS ZINNIA ZIPPED ZIPPER ZIPPY ZIPS ZIRCON
ZITHER ZODIAC ZOMBIE ZONAL ZONED ZONES ZONING ZOOMED ZOOMS ZOOS

ABOUND ABRUPT ADIEUS ADS AFFIRM AFRESH AGEING AGEISM AGEIST AGLEAM AGOUTI AHS AIRBAG AIRBED AIRILY
AIRMAN AIRMEN AIRWAY AKIMBO ALBINO ALGA ALKALI ALKANE ALKYL ALLELE ALLIUM ALUMNA ALUMNI AMBUSH AMMO
AMOUR AMOURS AMPULE ANEMIC ANGINA ANGORA ANGST ANIME ANKLET ANNALS ANNEAL ANORAK ANTED ANTEED ANTLER
AORTIC APIARY APLOMB APNEA APOGEE APPAL APPALL APTEST ARABLE ARCANA ARCHLY ARDOUR ARGOT ARGYLE
ARIGHT ARMLET ARMORY ARMPIT ASHCAN ASSIZE ASTIR ATOLL ATOLLS ATONAL ATRIA ATRIAL ATRIUM AUTEUR
AVIDLY AVOCET AVOWAL AWAKED BAA BAAED BAAS BACKUP BAP BAPS BARF BARFS BARIUM BARKER BARMAN BARMEN
BARMY BASER BASSET BAUD BAUDS BEAKED BEDBUG BEDPAN BEEF BEEFED BEEFS BEFOUL BEGONE BELFRY BELLOW
BENNY BESTED BETTED BIASED BIBLE BIBLES BICEP BICEPS BIDDER BIDDY BIDET BIDETS BIGAMY BIGGIE BIGWIG
BIKED BIKING BILLET BILLY BINGO BINGOS BIONIC BIOTIC BIRDIE BITMAP BLAZON BLEEP BLEEPS BLINDS BLING
BLOOP BLOOPS BLOWUP BLUED BLUEST BLURRY BOBBLE BODEGA BOFFIN BOGGLE BOMBER BONBON BONDER BONK BONKS
BONNY BONOBO BOOGIE BOOKIE BOOMER BOOTIE BORAX BORON BOSUN BOSUNS BOWEL BOWELS BOWMAN BOXFUL BRAINY
BRATTY BRILL BROADS BROODY BROWNY BRUIN BRUINS BUCKO BUFFED BUGLER BULGY BULLED BUMMED BUMMER BUNGEE
BURBLE BURGLE BURKA BURKAS BURQA BURQAS BURSAR BUSBOY BUSED BUSIED BUSIES BUSING BUSK BUSKER BUSKS
BUSSED BUSTER BUYOUT BUZZY BYLINE BYWORD CABBIE CABBY CADDY CADGE CADGED CADGES CADRE CADRES CALIPH
CALVE CALVED CALYX CANKER CANOLA CAPFUL CAROB CAROBS CARPED CARREL CATGUT CAULK CAULKS CHADOR CHAISE
CHANCY CHEAPO CHEEP CHEEPS CHERT CHEWER CHINO CHINOS CHIPPY CHIRPY CHITON CHOKER CHOREA CHUMMY CHUMP
CHUMPS CIGS CIRRUS CIVICS CLAQUE CLINGY CLOACA CLONAL CLOY CLOYS CLUNK CLUNKS CLUNKY COCCYX COCKY
CODEX CODIFY COINER COKE COKES COLDS COLIC COLLAB COMBO COMBOS COMER COMERS CONGA CONGAS CONIC
CONICS CONK CONKED CONKS CONMAN COOPED CORNED CORPUS COSSET COTTER COWED COWING COWPOX CRAWLY CRICK
CRICKS CROAKY CROCK CROCKS CROTCH CROUP CRUDDY CRUET CRUETS CRUX CUBISM CUBIST CUBOID CUDDLY CUPFUL
CUPID CUPIDS CURLER CURLEW CURTLY CUSSED CUTELY CUTESY CUTOFF CUTOUT CYBORG CYCLIC DACHA DACHAS
DADDY DAEMON DANDER DASHER DAYBED DEBASE DEBUG DEBUGS DECAF DECAMP DEEDED DEFANG DEFOG DEFOGS DEFRAG
DEICE DEMOED DENTIN DEPUTE DESALT DESCRY DETOX DEVEIN DEWLAP DHOW DHOWS DICKER DICTUM DIDDLE DIKE
DIKES DIMMED DIMS DINGLE DIPOLE DIPPER DIRER DIREST DISBAR DISCUS DISUSE DITZY DIVVY DOBBIN DOCENT
DOCKER DODDER DODDLE DODGER DOGGIE DOGGY DOGLEG DOINGS DOLLED DOLMEN DORKY DORMER DOTCOM DOUGHY
DRAFTY DRAPER DRAWER DRECK DRIPPY DROVES DUBBER DUCAT DUCATS DUCKY DUFF DUFFEL DUFFER DUFFS DUG
DUGONG DULCET DUMB DUMBER DUMBLY DUMPER DURUM DYAD DYADS EARBUD EAVE ECZEMA EDGER EDGIER EERIER
EFFACE ELFISH ELIDE ELIDED ELIDES EMBALM EMIGRE EMIRS EMOJI EMOJIS EMS ENFOLD ENROL ENROLS ENS
ESCHEW ESPIED ESPIES ETCHED ETCHES ETHYL EUNUCH EVILLY EXEC EXECS EXHUME EXPAT EXPATS EYING FAB
FABLED FAERIE FAMED FANDOM FANGED FAVE FAVES FECAL FECES FECUND FEDS FEEBLY FELON FELONS FELTED
FELTS FEMUR FEMURS FERNY FERRIC FERVID FETTLE FEWEST FIBBER FIBULA FIDDLY FINK FINKS FINNED FIRTH
FIST FISTS FITLY FIXATE FIXITY FLAX FLEDGE FLEXOR FLOATY FLOWY FLUBS FLUNKY FLYBY FOBBED FOGEY FOGY
FOLKSY FOODIE FOOTIE FORBAD FOULLY FOXED FRAMER FRANC FRANCS FRAPPE FRAT FRATS FREAKY FRIARY FRIZZY
FRUMP FRUMPS FRUMPY FURIES FUROR FURORE FURRED FURZE FUZZED GABBY GABLED GAFFER GALOOT GAMELY GANGLY
GARBED GAUCHO GAY GAYS GEISHA GELATO GELCAP GENERA GEODE GEODES GHETTO GIBBER GIBBET GIBLET GIGGLY
GILT GIMLET GINKGO GIRLIE GLAM GLAZER GLIBLY GLITZ GLITZY GLOOP GLOP GLOWER GLUMLY GLYPH GLYPHS
GNARL GNARLS GOBBED GOERS GOINGS GOITER GOLEM GOLEMS GOODIE GOOP GOOSED GORIER GOTCHA GOUDA GOWNED
GRAIL GRAILS GRAMP GRAMPS GRAN GRANGE GRANS GRAVES GRAYER GRAZER GREED GREYER GRIPPE GROG GROGS
GROTTY GRUMP GRUMPS GRUNGE GRUNGY GUANO GUFF GUIDER GUMMED GUNK GUNKY GUNMAN GUNMEN GURNEY GYBE
GYPSUM GYRO GYROS HACKLE HADJ HAIRDO HAIRED HAJ HAJJ HALAL HALITE HALLO HALLOS HALLOW HALOED HALOES
HALVED HAMMED HANGED HANKIE HANKY HANSOM HAP HAPTIC HATBOX HATPIN HATTED HAULER HAWKER HAWSER HAYED
HAZED HAZIER HAZILY HAZING HAZMAT HEDGER HEFTED HEPCAT HEREOF HERTZ HEWER HEWERS HEWN HEXANE HICKEY
HIJAB HIJABS HIPPY HOAGIE HOBNOB HOGAN HOKUM HOLDUP HOLISM HOODY HOOEY HOOKAH HOOKUP HOOKY HOOPOE
HOORAH HORSY HOSIER HOTDOG HOTPOT HOTROD HOWLER HUBBY HUED HUGGER HULA HULAS HUMMER HUMPH HUNKER
HUNKY HURLER HUSKER HYAENA HYDRO HYSSOP IAMB IAMBS ICEMAN ICINGS ICK IMAM IMAMS IMBED IMPUGN INBOX
INCANT INDIE INDIES INFIX INGOTS INKJET INLINE INRUSH IODIDE IODIZE IVIED JABOT JACK JACKED JACKS
JADED JAG JAMMER JAMMY JAPE JAPES JAWED JAWING JAZZED JEEZ JERKIN JETLAG JETSAM JIGGLY JIMMY JINGLY
JITNEY JOCOSE JOCUND JOEY JOEYS JOKEY JOSH JOSHED JOUNCE JOWLY JOYED JUDDER JUJUBE JUKE JULEP JULEPS
JUMBOS JUNCO JUNKED JUNKER JUNKET JUNKIE JUNKY JUNTA JUNTAS KABOB KABOBS KAFTAN KAISER KAPPA KAPPAS
KAPUT KARMIC KASBAH KELPIE KENO KERB KERBS KETONE KEYWAY KHAN KHANS KIBBLE KIBOSH KIDDER KIDDIE
KIDDO KIDDY KILTED KILTER KIMCHI KINKY KIP KIPS KISMET KISSER KITSCH KITTED KLUTZ KLUTZY KNURL
KNURLS KOAN KOANS KOOK KOOKS KRAKEN KRAUT KUDZU LACIER LACTIC LAGGY LAMED LANAI LANAIS LASE LASED
LASES LASING LATISH LATKE LATKES LAWMAN LAWMEN LAXITY LAYMEN LAYUP LAYUPS LEADED LEAKER LEAPER
LEAVER LEGGED LEMONY LETUP LETUPS LEVIED LEWDLY LEXEME LIMN LIMNS LIMPLY LINKER LIPPED LIPPY LISTER
LIVEN LIVENS LOCKUP LOCUM LOCUMS LOGIC LOGICS LOGIN LOGINS LOGJAM LOGOUT LOLLY LOO LOOKER LOONIE
LOOS LOSSY LOUCHE LOUVRE LOVEY LOWED LOWING LUAUS LUBE LUBED LUBES LUCKED LUCKS LUFF LUMBAR LUNACY
LUPUS LURKER LUSHLY LUX LUXE LYCHEE LYMPH LYRIST MADMEN MAG MAGI MAGLEV MAGNUM MAIN MAINS MAKEUP
MAMMA MAMMY MANFUL MANGA MANILA MAPPER MARKUP MARQUE MASALA MASER MASTED MATZO MATZOS MAULER MAX
MAXED MAXI MAXIMA MAYO MAYOS MEASLE MEETUP MEH MENSCH MERMEN METH METHYL MEWL MEWLS MEZZO MIASMA
MICRON MIDDEN MIDDY MIDI MIFF MIFFED MIFFS MIL MILER MILERS MILKER MIN MINIMA MINKE MINX MINXES
MISSUS MISSY MIXUP MIXUPS MOA MOANER MOATED MOCKER MODDED MODULO MOIETY MOIL MOMMA MOMMAS MOMMY
MONIED MONODY MOPPET MORAY MORAYS MORNAY MOSEY MOSH MOSSES MOULDY MOULT MOULTS MOUTHY MOXIE MUCKED
MUFFED MUGFUL MULISH MULLAH MUMPS MUNCHY MUSCLY MUUMUU MYOPIC NAAN NAANS NABOB NABOBS NAGGER NAILER
NAN NAPALM NAPPER NAPPY NARC NARCS NAYS NEWTON NOCKED NOEL NOELS NOG NOGS NOIR NONFAT NOSH NOSHED
NOSIER NOWISE NUBBY NUDES NUKE NUKED NUKES NULLS NUTTED OAKUM OBI OCULUS ODIUM OFFED OHS OINK OINKED
OINKS OLE ONYX OODLES OOHED OOHS OOMPH OPINED OPTIMA OPUSES ORATED ORRERY OUTBOX OUTRO OVULE OVULES
OVUM OWLET OWLETS OWLISH OXFORD PALMY PANINI PANTY PAP PAPYRI PAS PASSE PATCHY PATSY PAWPAW PAYOLA
PAYOUT PEACHY PEBBLY PEE PEED PEEING PEES PENNE PENNON PEPSIN PHISH PHLEGM PHLOX PHOEBE PHONEY PHYLA
PHYLUM PHYSIO PICKAX PIKER PILAF PILAFS PIMPLY PINATA PINOT PINUPS PINYIN PIPIT PIPITS PIPPIN PLONK
PLUGIN PLUMMY PLUSES PLUSHY POINTY POL POLIO POMELO PONG PONGS POO POOCH POOH POOHS POOPED POPPA
POPPAS POPUP POPUPS PORKY POSSET POUF POUFS POW PRICY PRIMP PRIMPS PRISE PRISED PRISES PROF PROFS
PSEUDO PSYCH PSYCHO PSYCHS PUKE PUKED PUKES PUNCHY PURDAH PURL PURLED PURLS QUALM QUALMS QUANTA
QUARTO QUOIT QUOITS RACEME RAGA RAGAS RAGBAG RAMIFY RARING RAVER RAVERS RAZZ RAZZED REBIND REBOOK
REC RECODE REDACT REDDER REEDIT REFLUX REFOLD REGREW REHANG REIKI REJIG RELINK REMAP REORG REPOT
RESIZE RETIED REWASH REZONE RHEUM RHO RIGHTY RIGOR RIGORS RILL RILLS RINGED RIPPLY RISKY ROOMIE
ROSIN ROSINS ROTGUT ROUST ROUSTS RUBLE RUBLES RUCK RUCKS RUMMY RUNTY RUSHER RUSK RUSKS RUSSET SAHIB
SCABBY SCATS SCHLEP SCHWA SCREWY SCUMMY SCUZZY SEGUE SEGUED SEGUES SEMI SEMIS SENSEI SEPTUM SEX
SEXED SEXES SEXIER SEXILY SEXING SEXISM SEXIST SEXUAL SEXY SHAD SHADS SHAH SHAHS SHALOM SHANDY
SHARPS SHH SHLEP SHOED SHOOED SHOWED SHTICK SHYEST SHYING SIDED SILTED SKIMP SKIMPS SKINK SKINKS
SKUA SKUAS SKYWAY SLANG SLANGY SLINKY SLOSHY SLUDGY SLYEST SMIDGE SMOGGY SMOKEY SMUDGY SNAFU SNAFUS
SNARK SNARKY SNIFFY SNIPER SNOOD SNOODS SNOOPY SNOTTY SOAKER SOBERS SOFTY SONNY SORES SOUSE SOUSED
SOUSES SOYA SPACEY SPADED SPANK SPANKS SPARKY SPIFFY SPLATS SPOOR SPOORS SPRITZ SQUIB SQUIBS STAGER
STAYER STIFFS STODGE STOREY STREP STROP STROPS STYLER SUBPAR SUCCOR SUDOKU SUMAC SUMACS SUNHAT SUNUP
SUSS SUSSED SUTRA SUTRAS SWASH SWEDE SWEDES SWIRLY SWISHY SWOOSH SYNC SYNCED SYNCH SYNCS SYNTH
SYNTHS TAHINI TALKIE TANSY TAPAS TARED TATAMI TAXMAN TEABAG TECHIE TECHNO TEENSY TELEX TELLY TENSOR
THEMED THINLY THUNK THUNKS THYMUS TICKLY TIGHTS TILL TILLED TILLS TINGLY TINPOT TIPPY TIZZY TOONIE
TOTER TOTERS TOURER TOWNIE TRIPLY TRYOUT TSK TUBFUL TUMOR TUMORS TURFED TUTTI TWAIN TWEEN TWEENS
TWEEZE TWERK TWIRLY TYPO TYPOS TZAR TZARS UDON UKE ULNA ULNAS UMAMI UMM UNBAR UNBOX UNCAP UNCAPS
UNCLAD UNCLIP UNCLOG UNCOOL UNCUT UNDOCK UNLINK UNMUTE UNPICK UPLINK UPMOST UPPED UPPING UPSELL
UPTICK UPTIME URINE UVULA UVULAS VAGUER VAPE VAPED VAPES VAUNT VAUNTS VEG VERSA VERVE VESPER VETCH
VID VILELY VLOG VLOGS VOCAB VOILA VOMIT VOMITS WACKO WADI WADIS WAILER WANGLE WARE WARES WARMUP
WASABI WAXIER WEBCAM WEDGIE WEENIE WELLY WETLY WHAM WHAMMY WHAMS WHEE WHEW WHINGE WHIPPY WHIRR
WHIRRS WHISKY WHIZZ WHOMP WHUP WIGGLY WIKI WIKIS WILDS WILFUL WINKLE WIZEN WOAD WOLFED WOLFS WOMB
WOMBS WONK WONKS WONKY WONTON WOODED WOODSY WORT WORTS WREAK WREAKS WUSS WYVERN XENON XYLEM YAH YANG
YAPPY YAW YAWED YAWING YAWS YAY YESES YIKES YOW YOYO YOYOS YUAN YUPPIE ZAG ZAGS ZANIER ZED ZEDS ZEE
ZEN ZIG ZIGS ZILCH ZINE ZINES ZINGY ZIT ZITS

DISTIL ENDUED EXPIRY FULFIL LITE MODULI RADIX RESCAN SIGIL SIGILS TUPLE TUPLES UNARY UNMARK ZEROTH
BLED LYE
