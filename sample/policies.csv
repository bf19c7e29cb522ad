policy,deductible,limit
Keller Collection,60000,3000000
Galerie Müller,10000,
