shelf,sku,units,facings,expires
A1,BEANS,18,4,2028-06-01
A1,COLA,22,6,
END1,COLA,4,,
TOP1,BEANS,0,,
TOP1,COLA,0,,
DAIRY,MILK,12,4,2027-01-20
FREEZER,PEAS,24,2,2027-11-30
