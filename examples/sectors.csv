asset,sector
US eq,Equity
EU eq,Equity
EM eq,Equity
Bonds,Haven
Gold,Haven
