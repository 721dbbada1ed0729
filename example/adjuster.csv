room,item,quantity,unit,unit_price,amount
Roof,Replace roof,24,SQ,410.00,"9,840.00"
Roof,Gutters,120,LF,8.50,
Master bedroom,Replace ceiling,180,SF,5.60,
Master bedroom,Carpet and pad,20,SY,38.25,
Den,Prime and paint,420,SF,1.45,
Kitchen,Cabinets,14,LF,210.00,
Kitchen,Countertop,14,LF,62.00,
General,Dumpster,1,EA,550.00,
,Overhead,10,%,,
,Profit,10,%,,
,Total,,,,"21,120.00"
