sku,name,width_mm,height_mm,depth_mm,storage,max_stack
BEANS,Baked beans 400 g,75,110,75,ambient,2
COLA,Cola 2 l,105,330,105,ambient,
MILK,Whole milk 1 l,70,200,70,chilled,
PEAS,Frozen peas 1 kg,200,50,280,frozen,6
