reading,lowest,highest
83989,-2,2
273985,4998,5002
464002,9998,10002
844011,19998,20002
1224033,29998,30002
1604075,39998,40002
1984123,49998,50002
2554150,64996,65004
3124156,79996,80004
3884083,99996,100004
4643946,119996,120004
5403655,139996,140004
6163208,159996,160004
6922568,179996,180004
7681708,199996,200004
