taster,recipe,sweet,salty,sour,tomato,spice,thick,bitter,aftertaste
Ana,current,4,5,6,6,4,7,2,5
Ana,less sugar,6,6,5,5,3,5,3,5
Ana,less salt,5,5,6,6,2,7,2,5
Ben,current,5,6,4,6,7,5,3,2
Ben,less sugar,5,5,5,6,7,5,4,3
Ben,less salt,6,5,4,5,8,6,5,3
Cleo,current,7,7,5,7,5,6,2,4
Cleo,less sugar,7,6,5,8,4,6,2,3
Cleo,less salt,9,6,5,7,5,5,2,4
Dev,current,6,5,5,8,5,6,3,4
Dev,less sugar,5,4,6,9,4,5,3,4
Dev,less salt,9,5,5,8,4,8,3,3
Elif,current,7,6,5,6,2,6,2,4
Elif,less sugar,5,6,5,8,4,5,2,3
Elif,less salt,7,5,7,6,2,3,3,4
Femi,current,5,4,4,7,4,8,3,1
Femi,less sugar,2,6,5,8,4,5,1,2
Femi,less salt,6,5,5,9,5,6,2,1
Gus,current,5,5,4,5,5,6,1,5
Gus,less sugar,3,7,7,6,3,6,1,5
Gus,less salt,5,5,6,5,6,6,1,4
Hana,current,6,6,5,6,3,3,1,6
Hana,less sugar,6,6,6,5,4,3,2,4
Hana,less salt,6,6,6,5,4,4,3,4
Ivan,current,6,5,3,5,4,5,3,2
Ivan,less sugar,5,6,4,5,2,4,2,3
Ivan,less salt,6,4,5,5,4,6,2,1
Jo,current,5,5,4,4,5,8,4,3
Jo,less sugar,2,6,5,7,5,4,3,4
Jo,less salt,4,4,5,5,5,5,3,3
Kofi,current,7,6,5,6,3,7,3,4
Kofi,less sugar,3,6,6,6,2,6,4,2
Kofi,less salt,6,7,6,6,3,6,2,3
Lena,current,6,5,4,6,4,6,1,5
Lena,less sugar,5,6,7,4,2,6,2,5
Lena,less salt,6,4,5,6,3,7,2,3
