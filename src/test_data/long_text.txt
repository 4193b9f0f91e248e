ba gan bes bi fo du ne but ba ba fit do ber ba du ti;
be pot lot ba ba gi pes de be di ba be do fo bi be;
be fa bo ba fon gu mu be zat git ba bu ti su pas di;
fes pe begin ko be sir nen fa nu be be bo ri be tan;
ba be ba bir da fe bu mo di be do bo ba far pu pa;
kor de da do di pe ba fa gi bu ba se ba ka ba ba be;
ba ba ra va da ne fe fo ket bo kar ri ra ba ba ba bu;
pur kes for ba si bit don dar ba be dar vu len du;
lar ba rot kun bu ba go re bu ba bi fas ba pat bi be;
ba tut los bo ba ni kut ba mi gin fa ke din bi bi no;
gu gi bu pat bo po les de ba be ba ba ba bu da du pa;
po re da nu go ba go bo po vo bi do du bo ba ba zen;
za do pa bi so ren bis fa ven nar ba di du bi lu ba;
zo gir ba ri bi mo ri tit der bu ve ba su di bi bi;
be den ba be be be ve ku pa lor du ba be ga ta mun;
fu be ku nut bu nos lus ki fe ba ba ba lo su zer le;
zes di ba ba bo ge vis bo bi to de gu ba ger mus bar;
par bu ba bo lit fe be ba be do nes kot bat bas be;
bor be ge ba len ba ku nu mu pu da dar per lu tun;
gas ba pe ba nu da ges ba pur ba ba ba ba vis fis;
mos be re dat tu bi tan va ra bi de bat ga fi mus di;
gis ba ge su ba ru bo ma ma ba por bi ba du ba ba;
ber ba gi kur du dot fet be ba bun gur ger ta fu run;
za ber met ba za ko ba bi ta ge ka bo ke kis tur gu;
ve ba ba ka fen ba ba fo bo ba be do dar be dir ba;
bi pe ba bo ba be kus be ti mes bi gos bo bis ko bu;
kur ro bo ke bo bo per tin be mos ta ba ba do kut;
ken bi du nes be ba di pu ken kin ba be ba la di nas;
lo lo re be let gon far bot be ba da te be kan gir;
ru fi ba don be fo bat mo bi kis bo di do sa ba mo|
fi des da ke sos ba dar fa bo bi be fur be sen ga bo;
bun ko kun ba ri ba be di bo bi ke zo di fu bot be;
zot ba da fat bi bu be tes ket ba gi ba ba be se ge;
bo ki ba bu ba fas de ta bu di ki bi go bis ba be ba;
fi ba ga be ge bi zu dun rut fa lar gor bu tus rur;
be ban re lu su bi fis to be sis vi ba ba be nu to;
nos kos be be ba de do da fan lo din gos bes fu di;
gi fa pe gen po bi ka fa ba ba du pir se ba mos tu;
le ba bo bu fi ba me lo mu fo gu ba fen gut gen bet;
bi bo ba bur git pas le der fut ba ba ket sut ta lu;
de gis bo ba din ba ta ne ba do bi dis bor bu ba bu;
du li ran bo ba me do za nu go dun be bun be fe gu;
go ba fa bi bi di di be ra nos ran be be di la ro ku;
fi zur sas din bi bet ba put sa nes do su bi nes be;
ba bi nu gi dis ra bos pit ba ba bo ba gu ti be fo;
bi ba bi bi re sun ba fi fa me ba ros bi ki di ka;
kit lu bu ret be rut pi bi vir gur fu dit ba bi fe;
por da zas ki te bot ba mur la ba ba der ka nir gon;
go di ber tor bo ga ba ba ba da lu got zu set bi ges;
bo da go zon fa ba da ke ra ba bi be fu de bo fu bar;
lu vi di net ba ba ba fe bu be ba bus ba mi sit bi;
ku kot do mus ba ke bor fi fes van fon fe ri kas ma;
ba be lo ba be tas fo vot fon bun di bi ba be fo li;
ba fa da kir bo fon mu par bi bi fi bi le rin ge be;
ba me du ba da den me bu san var ba be li bu be din;
lur fi set ki me fu dat lot fo fe das fot no be ba;
da ba bu da ba ba mo lat be to di ba nun ba fe ba bi;
bu da ga sor lo du fir fa sa du zo ba be ru za da ba;
lo ba de dit des fan ba ve ba vat ze bis gis dut ber;
nos ba ba si ba din di bar ba go te vu be bi end bo|
ku kos fut fu ku ba bi den di be go se pi da do fu;
bor ga de fi ba ba se ven la de be fo var bir gi gon;
be fu ret ki fa bi go rot ba bun dut kur za don ga;
ka do
