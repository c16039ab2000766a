3 3 0 1 = ..P/PP./P..
3 3 1 1 = P.P/..P/P.. 2,0:sss+
3 3 2 1 = .../PP./P.P 1,0:s+ses 3,2:w+
3 3 3 1 = P.P/P../..P 2,0:swss+ 3,1:w+ 0,1:e+
3 5 0 1 = .P.P./P.P.P/.P.P.
3 5 1 1 = ..P.P/.P.PP/...PP 3,0:sss+
3 5 2 1 = PP.PP/..P.P/....P 3,0:sss+ 0,1:ee+e
3 5 3 1 = PP.P./.PP../PP... 3,0:sss+ 0,1:ee+e 5,1:ws+w
3 6 0 1 = ..PPP./....P./PPPP..
3 6 1 1 = PP..P./PP..../...PPP 3,0:s+ss
3 6 2 1 = ....PP/....PP/PP..PP 3,0:sss+ 6,1:ww+w
3 6 3 1 = ....P./.PP.P./.PP.PP 3,0:s+ess 0,2:e+nesen+ 6,1:w+w
3 7 0 1 = ..P.PPP/..P.P../P.P.P..
3 7 1 1 = P.PP.PP/....P.P/..P...P 4,0:sss+
3 7 2 1 = ....P../P..PPP./.P..PPP 4,0:s+ess 0,2:e+neseen+
3 7 3 1 = PPP..P./..P.P../P.P.P.. 4,0:sess+ 0,2:ene+e+sen 7,1:wsw+
4 5 0 1 = PPPP./.P.../..PP./.P.P.
4 5 1 1 = ..PP./.PP.P/....P/.P.PP 3,0:s+sss
4 5 2 1 = P..P./P.PP./P.P../.PP.. 3,0:sw+sse+s 0,2:e+se
4 5 3 1 = P.PP./.P..P/.PP../P..P. 3,0:s+wsws+s 5,2:wn+w 0,2:e+
4 7 0 1 = ..PP.P./PP..P.P/..PPP../.P.P..P
4 7 1 1 = .PP..P./P...PP./.....PP/..PPPPP 4,0:s+sss
4 7 2 1 = PPPP..P/..P.P../P.P.P../.P.P..P 4,0:s+sss 0,2:e+senee+
4 7 3 1 = PPPPPP./.PP.PP./.P.PP../....... 4,0:ses+wsws+ 0,2:e+sen+es 7,2:wn+w
5 3 0 1 = .PPP./..PP./P...P
5 3 1 1 = .PPP./..P../.PPP. 2,0:ses+s
5 3 2 1 = PPP.P/..P../.P..P 3,0:sss+ 0,1:ee+e
5 3 3 1 = PP.PP/.P.../P...P 3,0:sss+ 0,1:ee+e 5,1:ws+w
5 4 0 1 = P.PP./P..../.PP../.PPP.
5 4 1 1 = PPP../PP.../P.PP./.P... 2,0:ssw+ses+
5 4 2 1 = .P.../PP.../P..P./PPPP. 3,0:se+sss 0,2:en+esee+
5 4 3 1 = P.P.P/P..PP/..P.P/P.... 2,0:sw+sss 5,2:w+nwsww+ 0,2:e+
5 5 0 1 = P..P./..P.P/.P.P./...PP/P..P.
5 5 1 1 = P.P../...../.PPPP/...PP/P...P 3,0:s+ssse+s
5 5 2 1 = PP.../...../..PP./PP.../P.PPP 3,0:s+ssse+s 0,3:es+ene
5 5 3 1 = PP.../P..P./.PPP./.PP.P/..... 3,0:s+ssse+s 0,3:es+ene 5,2:wn+w
5 6 0 1 = ..P.P./.PP.../PP.P.P/PP...P/.PP...
5 6 1 1 = ..P.P./..PPP./PPP.P./P.P..P/.P.... 3,0:s+ssse+s
5 6 2 1 = PP.P../.P.PPP/PPP.../.PP..P/...... 3,0:s+ssse+s 0,3:eese+
5 6 3 1 = ....PP/..P.../PPPP../..P.P./PPP.P. 3,0:ssw+sw+ses 6,2:w+swsw+w 0,2:es+
5 7 0 1 = ..P.PP./..P.P../P..P.../.P.PP.P/.P..P..
5 7 1 1 = P...P.P/..P.P.P/P..PP../..P.P../.P..P.. 4,0:s+ssse+s
5 7 2 1 = .PPPP.P/....P../PP...P./...PP../..P...P 4,0:s+ssse+s 0,2:en+ees+e
5 7 3 1 = .P...P./PP..P.P/...PPPP/...P..P/......P 4,0:s+ssse+s 0,2:en+ees+e 7,3:wnw+nw
6 3 0 1 = P.PP.P/...P../.P.P.P
6 3 1 1 = ..P..P/P.PP../.P..PP 3,0:sss+
6 3 2 1 = .P..PP/...PPP/.P...P 3,0:sss+ 6,1:ww+w
6 3 3 1 = .....P/.P..P./PPPP.P 3,0:ssw+s 6,2:w+ww 0,1:es+e
6 5 0 1 = ..P.P./P..P../.P..PP/..PP../.PPP.P
6 5 1 1 = ..P.../..PPP./.PPP../P...../PPPP.P 3,0:s+ssse+s
6 5 2 1 = ..PP../P..PPP/.P.PP./.....P/P..PP. 3,0:sse+swsw+s 6,3:w+swn
6 5 3 1 = P...PP/..P.../P.PP../.P..P./PPP.P. 3,0:ssw+sw+ses 6,2:w+swsw+w 0,2:es+
6 6 0 1 = P..PP./P...P./.P.PP./.PP.PP/.P..P./.PPP..
6 6 1 1 = P.PP../.PP.P./PP.P.P/P..PPP/.P...P/.P.... 3,0:ss+ssesws+
6 6 2 1 = P.PPP./...P../PP..../..PPP./PPPP../.P.P.P 3,0:ss+se+sesw+s 0,3:es+ees+e
6 6 3 1 = ....P./.P.PPP/....P./.PPP.P/.PPP../.PPPP. 3,0:ss+wsw+sses+ 6,3:ws+wwwn+ 0,3:e+
6 7 0 1 = ..P..P./PPP.P.P/...P.P./PPP.P../......P/P.P.P..
6 7 1 1 = .P..P../PP.P.P./..P.P../.P...PP/.P...PP/...P.PP 4,0:ss+ssesws+
6 7 2 1 = .PP..P./...PP../.P..PP./.P.PP../.P....P/PPP.P.. 4,0:ss+ssesws+ 0,3:es+ese+e
6 7 3 1 = P.P.PP./......./PP.PPP./P....../P.PPP../..P..PP 3,0:ss+sss+s 7,3:w+swswnw+ 0,3:en+ene
7 3 0 1 = P..PPPP/.....P./.P.P.P.
7 3 1 1 = PPP..P./P.P..PP/..P.... 4,0:se+sws
7 3 2 1 = P.PP.P./P...P../.P...PP 4,0:sss+ 0,1:eeese+
7 3 3 1 = P..PP.P/P.PP..P/.....P. 4,0:sss+ 0,1:eeese+ 7,1:wsww+
7 4 0 1 = .PP.PPP/...P..P/P..P.../PP..PP.
7 4 1 1 = P..PP../.P...PP/P.PP..P/....PPP 3,0:ss+ss
7 4 2 1 = PPP.P../.....P./P..PP../PPPP.P. 4,0:s+sss 0,2:e+senee+
7 4 3 1 = ...P.../PPP.P../PPPPPP./.PP.... 4,0:sw+sw+ses 7,2:wn+ws+ww 0,2:es+e
7 5 0 1 = P..P..P/P.P.P../.PPP.../.P.P..P/.P.....
7 5 1 1 = ..P...P/.P..P../P.P.P../P.PPP.P/...P... 4,0:s+ssse+s
7 5 2 1 = ...P.../.P.PPP./PP.P.P./...P.../.P.P..P 4,0:s+ssse+s 0,2:en+ees+e
7 5 3 1 = P....PP/P.PPP../.PPP.../.PP..../...P... 4,0:sse+sses+ 0,3:ee+esene+ 7,2:wsw+
7 6 0 1 = P.P.P.P/.P...P./....P../PPPPPPP/.P...../...P.P.
7 6 1 1 = P.PP.P./PP..P../....P.P/.P.P..P/.....PP/.P.PP.. 4,0:ss+ssesws+
7 6 2 1 = .P..P../PP.PP../.P..PP./...PP../....P.P/.PP.PP. 4,0:ss+ssesws+ 0,3:es+ese+e
7 6 3 1 = PP...../P...P../..PPPP./...PP.P/....PPP/.P.PP.. 4,0:se+swse+sess+ 0,3:ees+esene+ 7,3:wnw+
7 7 0 1 = .P..P../....P.P/.P...PP/P..P.PP/....P../..P..../P.P..PP
7 7 1 1 = ..P...P/.....PP/.P..P../..PP.PP/P...P../PP...../.P...PP 4,0:sss+se+swsws+
7 7 2 1 = .PPP.../....PP./......./..PP..P/.P.P.../.P..PPP/.PPP... 4,0:sss+se+swsws+ 0,4:es+ese
7 7 3 1 = ...P.../.....P./P.PP.../PPPP.../......./P.PP.PP/.P...PP 4,0:sss+se+swsws+ 0,4:es+ese 7,3:ws+w
5 6 1 7 = ....../PP.P.P/.PP.P./...PPP/PPP... 3,0:s+wse+sese+s
5 5 2 0 = P.P../PP.../.PP.P/....P/.P..P 3,0:se+swsse+s 0,3:esen+e
5 5 2 999999 = .PP../P..../..PP./PPP../.P..P 2,0:sws+es+es+ws 5,3:ws+w
5 5 2 18446744073709551615 = ...../P.P.P/PPP.P/P...P/..P.. 3,0:se+ssss+ 0,2:e+sene+se
