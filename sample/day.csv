station,mission,kind,start,end
Svalbard,Aqua,request,900,1470
Svalbard,Aqua,grant,900,1470
Svalbard,Landsat-9,request,3300,3810
Svalbard,Landsat-9,grant,3300,3810
Svalbard,Aqua,request,6830,7540
Svalbard,Aqua,grant,6830,7540
Svalbard,Landsat-9,request,9550,10350
Svalbard,Landsat-9,grant,9550,10350
Svalbard,Landsat-9,request,22050,22680
Svalbard,Landsat-9,grant,22050,22680
Svalbard,Aqua,request,24620,25460
Svalbard,Aqua,grant,24620,25460
Svalbard,Aqua,request,36480,36990
Svalbard,Landsat-9,request,40800,41530
Svalbard,Landsat-9,grant,40800,41530
Svalbard,Landsat-9,request,53300,53860
Svalbard,Landsat-9,grant,53300,53860
Svalbard,Sentinel-2,request,61080,61670
Svalbard,Sentinel-2,grant,61080,61670
Svalbard,Landsat-9,request,72050,72650
Svalbard,Landsat-9,grant,72050,72650
Svalbard,Aqua,request,72060,72900
Svalbard,Sentinel-2,request,74320,75150
Kiruna,Aqua,request,13460,14120
Kiruna,Landsat-9,request,16500,17020
Kiruna,Landsat-9,grant,16500,17020
Kiruna,Aqua,request,19390,20080
Kiruna,Sentinel-2,request,22060,22560
Kiruna,Aqua,request,25320,25840
Kiruna,Aqua,grant,25320,25840
Kiruna,Sentinel-2,request,28680,29360
Kiruna,Sentinel-2,grant,28680,29360
Kiruna,Landsat-9,request,29000,29840
Kiruna,Aqua,request,60900,61600
Kiruna,Aqua,grant,60900,61600
Kiruna,Landsat-9,request,66500,67350
Kiruna,Landsat-9,grant,66500,67350
Kiruna,Aqua,request,66830,67480
Kiruna,Sentinel-2,request,68400,68920
Kiruna,Sentinel-2,grant,68400,68920
Kiruna,Landsat-9,request,72750,73270
Kiruna,Landsat-9,grant,72750,73270
Inuvik,Sentinel-2,request,2900,3460
Inuvik,Sentinel-2,grant,2900,3460
Inuvik,Aqua,request,31950,32680
Inuvik,Aqua,grant,31950,32680
Inuvik,Landsat-9,request,35950,36740
Inuvik,Landsat-9,grant,35950,36740
Inuvik,Aqua,request,37880,38710
Inuvik,Aqua,request,43810,44640
Inuvik,Aqua,grant,43810,44640
Inuvik,Sentinel-2,request,49240,49940
Inuvik,Sentinel-2,grant,49240,49940
Inuvik,Aqua,request,73460,74180
Inuvik,Aqua,grant,73460,74180
Inuvik,Landsat-9,request,79700,80270
Inuvik,Landsat-9,grant,79700,80270
Troll,Aqua,request,8930,9610
Troll,Aqua,grant,8930,9700
Troll,Sentinel-2,request,9400,9900
Troll,Sentinel-2,request,10220,11110
Troll,Sentinel-2,grant,10220,11110
Troll,Landsat-9,request,11650,12450
Troll,Aqua,request,14860,15370
Troll,Aqua,grant,14860,15370
Troll,Sentinel-2,request,16840,17570
Troll,Sentinel-2,grant,16840,17570
Troll,Landsat-9,request,17900,18730
Troll,Landsat-9,grant,17900,18730
Troll,Aqua,request,44510,45290
Troll,Aqua,grant,44510,45290
Troll,Landsat-9,request,49150,49660
Troll,Landsat-9,grant,49150,49660
Troll,Sentinel-2,request,49660,50200
Troll,Aqua,request,50440,51200
Troll,Aqua,grant,50440,51200
Troll,Sentinel-2,request,56560,57070
Troll,Landsat-9,request,61650,62470
