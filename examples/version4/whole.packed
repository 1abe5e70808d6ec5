PGPßÖí‰5£sÜÉ„
jK"åÏ08ÕéˆæÕûÃÕ\MQ7GÉI4^8¢£ÁsÙJ}HÁ„s¯ÆJÚh*Øø§£g–bß^zC1É9|\Y½4laÎÇ“W²@
 Õ0ä©©u9›jH&oß4ª!S¿ìB`ÊwÝ°S¿Ï‰ái·£1¯îu‰„{¨…øv&„\`xº
ä‡ƒÒ€¹