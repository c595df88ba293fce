asset,weight,volatility
US eq,30%,16%
EU eq,15%,18%
EM eq,10%,22%
Credit,10%,8%
Bonds,30%,6%
Gold,10%,15%
Oil,-5%,35%
