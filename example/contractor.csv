room,item,quantity,unit,unit_price,amount
Roof,Tear off shingles,26,SQ,85.00,
Roof,Felt underlayment,6.5,roll,150.00,
Roof,Install laminated shingles,2600,sq ft,3.45,
Roof,Drip edge,210,LF,3.10,
Primary bedroom,Tear out wet drywall,180,SF,1.10,
Primary bedroom,Hang and finish drywall,180,SF,3.20,
Primary bedroom,"Paint, two coats",180,SF,1.05,
Primary bedroom,Carpet,180,SF,3.50,
Primary bedroom,Carpet pad,180,SF,0.75,
Family room,Seal and prime,420,SF,0.60,
Family room,"Paint, two coats",420,SF,1.05,
Kitchen,Cabinets and counters,,LS,,"5,200.00"
Job site,Dumpster load,2,EA,550.00,
,O&P,25,%,,
