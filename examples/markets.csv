asset,US eq,EU eq,EM eq,Credit,Bonds,Gold,Oil
US eq,1
EU eq,0.80,1
EM eq,0.70,0.72,1
Credit,0.65,0.60,0.58,1
Bonds,-0.30,-0.28,-0.22,-0.05,1
Gold,0.05,0.08,0.20,0.10,0.30,1
Oil,0.30,0.28,0.38,0.35,-0.20,0.15,1
