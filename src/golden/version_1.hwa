‰HWA	TomasOdilePipNoorKeikoWrenBramAdaZoÃ«9ŸúíïºÜd_ÅØ$d@ãNı_22[‰$iºà/(„xjä=@åj%Ğ=ë<ôóS¸xÇÛíÕ)şì®F€n8?
ù©Åmİ_aş¥Nˆ®8¬Ö·å¸{…dïh¯7+ÒL+şXïÊóÈ²ş4ıò¤ğ9¬»tUëäØ¦û4ò‰x™J.›ªñÓ¥€…`Òò¯ÏÌCLm¡6øù¢m,ùİÁUÌHÃâ¿¼2fN%Q
ñ·ä+`