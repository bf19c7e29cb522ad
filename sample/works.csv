id,agreed_value,material,packing,shelf_cm,deductible,owner_percent,limit,write_off_percent,policy
Lake at Dawn,12500000,painting,climate_crate,15,50000,0,,60,Keller Collection
Alpine Pasture,4200000,painting,wrapped,20,25000,10,3000000,50,Keller Collection
Walking Figure,28000000,metal,unpacked,0,100000,5,20000000,70,
Twelve Etchings,380000,paper,unpacked,10,5000,10,,50,Galerie Müller
Zürich 1929,95000,photograph,wrapped,180,1000,0,,40,Galerie Müller
Basel Tapestry,1650000,textile,wrapped,240,10000,20,1000000,60,Keller Collection
Madonna of Chur,2300000,wood,crate,5,20000,0,,65,
Blue Vase,64000.50,ceramic,crate,120,500,0,,75,Galerie Müller
