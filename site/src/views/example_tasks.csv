task,start,end,radio
mail-sync,20,23,yes
weather,22,25,yes
mail-sync,60,62,yes
wifi-scan,90,94,no
