abigail abby abbie gail
adebayo ade bayo
agnieszka aga
alexander alex alec al sandy sasha xander
alexandra alex lexi sandra sandy sasha
alison ali allie al
andrew andy drew
anne annie nan nancy
anthony tony ant
antonio toni tonio
barbara barb babs basia
beatriz bea bia
benjamin ben benny benji
catherine cathy kathy cath cat kate katie kit
charles charlie chuck chas
charlotte charlie lottie
christina chris tina chrissy
christopher chris kit topher
chukwuemeka emeka
daniel dan danny
david dave davy dai
deborah deb debbie
dmitri dima mitya
dorothy dot dottie dolly
edward ed eddie ted teddy ned
ekaterina katya katia
eleanor ellie nell nora
elizabeth liz lizzie beth betty bess eliza libby
francisco paco pancho fran cisco
frances fran frankie
frederick fred freddie
gabriela gabi gabby
giuseppe beppe peppe pino
guadalupe lupe lupita
guillermo memo guille
henry harry hal hank
ignacio nacho
isabel izzy isa bella
james jim jimmy jamie
jennifer jen jenny
jessica jess jessie
johannes hans hannes jo
john jack johnny jon
jonathan jon jonny
jose pepe
joseph joe joey
josephine jo josie
katarzyna kasia kat kate
katherine kate katie kathy kath kat kit
lawrence larry laurie
malgorzata gosia
margaret maggie meg peggy marge greta
matthew matt matty
michael mike mick mikey
mohammed mo
natalia nat natasha
nicholas nick nicky
oliver ollie
oluwaseun seun
patricia pat patty trish tricia
patrick pat paddy
peter pete
philippa pippa pip
rajesh raj
rebecca becky becca
richard rich rick ricky dick
robert rob robbie bob bobby bert
samantha sam sammy
samuel sam sammy
stephen steven steve stevie
susan sue susie
theodore theo ted teddy
thomas tom tommy
timothy tim
venkatesh venky
victoria vicky tori
wilhelmina mina billie willa
william will bill billy willy liam
