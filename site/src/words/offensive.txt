anal anally anus anuses arse arsed arses ass asses ballsy bastard bastards bastardy bimbo bimbos
bitch bitched bitches bitchier bitchiest bitchily bitching bitchy boink boinked boinking boinks
bollocks boner boners bonk bonked bonking bonks boob boobies boobs booby bugger buggered buggering
buggers buggery bunghole bungholes bushman bushmen butch butches chink chinks clit clitoral clitoris
clits cock cocks coloreds coloureds coon crap crapped crapper crappers crappier crappiest crapping
crappy craps cretin cretinous cretins cripple cripples cum cumming cunt cunts dago dammit damn damns
dick dickhead dickheads dicks dildo dildos dong dongs douche douches dyke dykes effing fag fagot
fagots fags fannies fanny fart farted farting farts fatso fatsos fellatio floozies floozy frig
frigged frigging frigs fuck gimp gimps gimpy goddammit goddamn goddamned golliwog golliwogs gook
greaser greasers gringo gringos gypsies gypsy harelip harelips harlot harlots homo hooker hookers
hornier horniest horny hussies hussy incest jackass jackasses jap kike limey limeys mammies mammy
mick micks midget midgets milf milfs molest molested molester molesters molesting molests mongolism
negro niggard niggardly niggards nonce nookie nooky nymphet nymphets nympho nymphos orgasm orgasmic
orgasms orgies orgy orientals paddies paddy paki pecker peckers pederast pederasts pederasty
pedophile penis penises pimp pimped pimping pimps piss pissed pisser pissers pisses pissing pommies
pommy ponce ponces poof poofs porn porno prick pricks pubes pussies pussy putz putzes queer queers
rape raped raper rapers rapes raping rapist rapists redneck rednecks retard retarded retards schmuck
schmucks scrotum semen sexpot sexpots shag shagged shagging shags sheeny shit shite shits sissies
sissy slag slags slapper slappers slut sluts sodomise sodomised sodomises sodomize sodomized
sodomizes sodomy spastic spastics spic squaw strumpet strumpets tit tits titties titty tosser
tossers trollop trollops turd turds twat twats vagina vaginas vulva wank wazoo wazoos welshed
welsher welshers welshes welshing wench wenches whore whores whoring whorish willies willy wog wop
yid
