Zeit;Aufgabe;Ereignis
4200;Druck messen;Anfang
4440;Druck messen;Ende
4500;Motor regeln;Anfang
5700;Druck messen;Anfang
5976;Druck messen;Ende
6281;Motor regeln;Ende
6281;Anzeige;Anfang
7200;Druck messen;Anfang
7368;Druck messen;Ende
7873;Anzeige;Warten
8500;Motor regeln;Anfang
8700;Druck messen;Anfang
8979;Druck messen;Ende
86;Motor regeln;Ende
86;Anzeige;Weiter
200;Druck messen;Anfang
443;Druck messen;Ende
1254;Anzeige;Ende
1700;Druck messen;Anfang
1974;Druck messen;Ende
1974;Anzeige;Anfang
2500;Motor regeln;Anfang
3200;Druck messen;Anfang
3434;Druck messen;Ende
4097;Motor regeln;Ende
4545;Anzeige;Warten
4700;Druck messen;Anfang
4866;Druck messen;Ende
5452;Anzeige;Weiter
6160;Anzeige;Ende
6200;Druck messen;Anfang
6391;Druck messen;Ende
6500;Motor regeln;Anfang
7700;Druck messen;Anfang
7975;Druck messen;Ende
8800;Anzeige;Anfang
9200;Druck messen;Anfang
9381;Druck messen;Ende
386;Anzeige;Warten
500;Motor regeln;Anfang
700;Druck messen;Anfang
880;Druck messen;Ende
2096;Motor regeln;Ende
2096;Anzeige;Weiter
2200;Druck messen;Anfang
2365;Druck messen;Ende
3211;Anzeige;Ende
3700;Druck messen;Anfang
3970;Druck messen;Ende
4500;Motor regeln;Anfang
5200;Druck messen;Anfang
5391;Druck messen;Ende
5815;Motor regeln;Ende
5815;Anzeige;Anfang
6700;Druck messen;Anfang
6981;Druck messen;Ende
7644;Anzeige;Warten
8200;Druck messen;Anfang
8430;Druck messen;Ende
8500;Motor regeln;Anfang
9700;Druck messen;Anfang
9889;Druck messen;Ende
148;Motor regeln;Ende
148;Anzeige;Weiter
875;Anzeige;Ende
1200;Druck messen;Anfang
1478;Druck messen;Ende
