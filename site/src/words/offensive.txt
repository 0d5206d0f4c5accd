abo aboes abos anal anally anus anuses arse arsed arses ass asses ballsy bastard bastards bastardy
beaner beaneres beaners bimbo bimbos bitch bitched bitches bitchier bitchiest bitchily bitching
bitchy boink boinked boinking boinks bollocks boner boners bonk bonked bonking bonks boob boobies
boobs booby bugger buggered buggering buggers buggery bunghole bungholes bushman bushmen butch
butches chinaman chinamanes chinamans chinamen chinamenes chinamens chink chinks clit clitoral
clitoris clits cock cocks coloreds coloureds coolie cooliees coolies coon coones coons crap crapped
crapper crappers crappier crappiest crapping crappy craps cretin cretinous cretins cripple crippled
cripples cum cumming cunt cunts dago dagoes dagos dammit damn damns darkie darkiees darkies darky
darkyes darkys dick dickhead dickheads dicks dildo dildos dong dongs douche douches dyke dykes
effing fag faggot faggotes faggots fagot fagots fags fannies fanny fart farted farting farts fatso
fatsos fellatio floozies floozy frig frigged frigging frigs fuck gimp gimps gimpy goddammit goddamn
goddamned golliwog golliwogs gook gookes gooks greaser greasers gringo gringos gyp gypes gyps
gypsies gypsy harelip harelips harlot harlots homo honkie honkiees honkies honky honkyes honkys
hooker hookers hornier horniest horny hussies hussy incest injun injunes injuns jackass jackasses
jap japs jewess jewesses jewesss kaffir kaffires kaffirs kike kikees kikes kraut krautes krauts
lesbo lesboes lesbos limey limeys mammies mammy mick micks midget midgets milf milfs molest molested
molester molesters molesting molests mongol mongoles mongolism mongoloid mongoloides mongoloids
mongols mulatto mulattoes mulattos negress negresses negresss negro negroes negroid negroides
negroids negros nigga niggaes niggard niggardly niggards niggas niggaz nigger niggeres niggers nonce
nookie nooky nymphet nymphets nympho nymphos octoroon octoroones octoroons orgasm orgasmic orgasms
orgies orgy orientals paddies paddy paki pakies pakis paleface palefacees palefaces papist papistes
papists pecker peckers pederast pederasts pederasty pedophile penile penis penises pikey pikeyes
pikeys pikies pimp pimped pimping pimps piss pissed pisser pissers pisses pissing polack polackes
polacks pommies pommy ponce ponces poncy poof poofs poofter poofteres poofters porn porno prick
pricks pubes pussies pussy putz putzes quadroon quadroones quadroons queer queers raghead ragheades
ragheads rape raped raper rapers rapes raping rapist rapists redneck rednecks redskin redskines
redskins retard retarded retards sambo samboes sambos schizo schizoes schizos schmuck schmucks
scrota scrotum semen sexpot sexpots shag shagged shagging shags sheeny shemale shemalees shemales
shit shite shits sissies sissy slag slags slapper slappers slut sluts sodomise sodomised sodomises
sodomite sodomitees sodomites sodomize sodomized sodomizes sodomy spastic spastics spaz spazes spazs
spazzes spic spics squaw squawes squaws strumpet strumpets tit tits titties titty tosser tossers
trollop trollops turd turds twat twats vagina vaginal vaginas vulva wank wazoo wazoos welshed
welsher welshers welshes welshing wench wenches wetback wetbackes wetbacks whitey whiteyes whiteys
whities whore whores whoring whorish willies willy wog woges wogs wop wopes wops yid yides yids
