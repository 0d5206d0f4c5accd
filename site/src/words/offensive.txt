anal anally anus anuses arse arsed arses ass asses ballsy bastard bastards bastardy bimbo bimbos
bitch bitched bitches bitchier bitchiest bitchily bitching bitchy boink boinked boinking boinks
bollocks boner boners bonk bonked bonking bonks boob boobies boobs booby bugger buggered buggering
buggers buggery bunghole bungholes bushman bushmen butch butches chink chinks clitoral clitoris
clits cock cocks coloreds coloureds crap crapped crapper crappers crappier crappiest crapping crappy
craps cretin cretinous cretins cripple cripples cumming dammit damn damns dick dickhead dickheads
dicks dildo dildos dong dongs douche douches dyke dykes effing fagot fagots fannies fanny fart
farted farting farts fatso fatsos fellatio floozies floozy frig frigged frigging frigs gimp gimps
gimpy goddammit goddamn goddamned golliwog golliwogs greaser greasers gringo gringos gypsies gypsy
harelip harelips harlot harlots hooker hookers hornier horniest horny hussies hussy incest jackass
jackasses limey limeys mammies mammy mick micks midget midgets milfs molest molested molester
molesters molesting molests mongolism niggard niggardly niggards nonce nookie nooky nymphet nymphets
nympho nymphos orgasm orgasmic orgasms orgies orgy orientals paddies paddy pecker peckers pederast
pederasts pederasty pedophile penis penises pimp pimped pimping pimps piss pissed pisser pissers
pisses pissing pommies pommy ponce ponces poof poofs porn porno prick pricks pubes pussies pussy
putz putzes queer queers rape raped raper rapers rapes raping rapist rapists redneck rednecks retard
retarded retards schmuck schmucks scrotum semen sexpot sexpots shag shagged shagging shags sheeny
sissies sissy slag slags slapper slappers sodomise sodomised sodomises sodomize sodomized sodomizes
sodomy spastic spastics strumpet strumpets tit tits titties titty tosser tossers trollop trollops
turd turds vagina vaginas vulva wazoo wazoos welshed welsher welshers welshes welshing wench wenches
whore whores whoring whorish willies willy
