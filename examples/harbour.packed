PGPÕÍ¸9‚Ú³¥‡7§À²™v¢`™4óhígõ£èIÌn‹ª%B.Š•ÓÎdÂrn‰b´c›×aßyÌgð-ŸÒŸØüÝtÒØ§Òá—Œ­Û9éÓœÇ2"ó×åë;Qº±ÂX¾÷±üvfÄ½À½sfÏJê|ýõ-OŠæ†8~µ¥ßªç*š¢¶ì/`‘ms)Z /÷±À˜`Ç­ü'ý{ºõ45vc›Ð"Ák~š¶u\¾èÙ½ªr{"§·¬te™ž*Ö‘Î¬»Ë¿”§E7Albu‰¬Æ˜Õ f¡"ÖäÅ^¸BF½®ž¼Ù÷_SÔkhîL±A)³RÒêÃ9ºŒÞ–Q&fD°oSàìÍØÄ«Ÿ{J7Wò­(npÓcw•DšÌË2Ê¡^q)Mîòi}¶8O™=}ì¬ˆ	nÕ6ðÐÓ÷^í¹Ñ©íÔÒp Æc®¼s“vë&	n‡œ²\S6õ0IX¿² YØßMb‡ç¢dÍ';:öÇEœËkbõ
‘Q}r(8cWþla†)r¶&a«O:HÂ}•&O‹Ý¦3µ×d)Ë2UÒ3µ>©ÃØ÷‹.bÉgãžúE!ƒãÉW‰ãŒX¡ˆ ªÇMgIEív-0…œ
Ÿ„,èZ© ²IG'´+¾ßpj¼©¡e5 §˜¡:b1+÷+ì/?¿+…œ	ògœÄ×}¼×—åGÜâQ¬Ð®YÖ=L½¦4Ÿ»@Ô99ûó§ôFšT÷Æ~ñ¹‚œÀW­k