PGPà»š39Q+*œÝ^,;iÿy¾½»ÈK†VS eèýrSIˆ¸C¿íz[ä}»åg“Xq˜æŸdhZ¯ç] «‡–žV»–'0šI/§óÂ­–%·m%„½¥ÍUT8F]B†+[ð0³“ôÅÞ0]nª“DöG;SA¼¼GÈËŽKóø„Ìm±6¦˜g