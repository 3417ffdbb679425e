seq=200 t=4294947296 cpu=0 ev=begin task=imu_irq
seq=201 t=4294947410 cpu=0 ev=end task=imu_irq
seq=202 t=4294947446 cpu=0 ev=begin task=attitude
seq=203 t=4294947596 cpu=1 ev=begin task=blackbox
seq=204 t=4294948196 cpu=1 ev=begin task=radio_irq
seq=205 t=4294948296 cpu=0 ev=begin task=imu_irq
seq=206 t=4294948317 cpu=1 ev=end task=radio_irq
seq=207 t=4294948399 cpu=0 ev=end task=imu_irq
seq=208 t=4294948438 cpu=0 ev=end task=attitude
seq=209 t=4294948438 cpu=0 ev=begin task=navigation
seq=210 t=4294948496 cpu=1 ev=begin task=mixer
seq=211 t=4294949004 cpu=1 ev=end task=mixer
seq=212 t=4294949296 cpu=0 ev=begin task=imu_irq
seq=213 t=4294949396 cpu=0 ev=end task=imu_irq
seq=214 t=4294949458 cpu=1 ev=suspend task=blackbox
seq=215 t=4294949946 cpu=0 ev=begin task=attitude
seq=216 t=4294949949 cpu=1 ev=begin task=radio_irq
seq=217 t=4294950089 cpu=1 ev=end task=radio_irq
seq=218 t=4294950296 cpu=0 ev=begin task=imu_irq
seq=219 t=4294950393 cpu=0 ev=end task=imu_irq
seq=220 t=4294950686 cpu=0 ev=end task=attitude
seq=221 t=4294950762 cpu=0 ev=suspend task=navigation
seq=222 t=4294950996 cpu=1 ev=begin task=mixer
seq=223 t=4294951296 cpu=0 ev=begin task=imu_irq
seq=224 t=4294951393 cpu=0 ev=end task=imu_irq
seq=225 t=4294951540 cpu=1 ev=end task=mixer
seq=226 t=4294951540 cpu=1 ev=resume task=blackbox
seq=227 t=4294951718 cpu=0 ev=resume task=navigation
seq=228 t=4294952296 cpu=0 ev=begin task=imu_irq
seq=229 t=4294952302 cpu=1 ev=begin task=radio_irq
seq=230 t=4294952392 cpu=0 ev=end task=imu_irq
seq=231 t=4294952446 cpu=0 ev=begin task=attitude
seq=232 t=4294952495 cpu=1 ev=end task=radio_irq
seq=233 t=4294952591 cpu=1 ev=suspend task=blackbox
seq=234 t=4294953031 cpu=0 ev=end task=attitude
seq=235 t=4294953296 cpu=0 ev=begin task=imu_irq
seq=236 t=4294953348 cpu=1 ev=resume task=blackbox
seq=237 t=4294953384 cpu=0 ev=end task=imu_irq
seq=238 t=4294953496 cpu=1 ev=begin task=mixer
seq=239 t=4294953921 cpu=1 ev=end task=mixer
seq=240 t=4294954059 cpu=0 ev=end task=navigation
seq=241 t=4294954296 cpu=0 ev=begin task=imu_irq
seq=242 t=4294954382 cpu=0 ev=end task=imu_irq
seq=243 t=4294954429 cpu=1 ev=end task=blackbox
seq=244 t=4294954946 cpu=0 ev=begin task=attitude
seq=245 t=4294955296 cpu=0 ev=begin task=imu_irq
seq=246 t=4294955309 cpu=1 ev=begin task=radio_irq
seq=247 t=4294955412 cpu=0 ev=end task=imu_irq
seq=248 t=4294955442 cpu=1 ev=end task=radio_irq
seq=249 t=4294955596 cpu=1 ev=begin task=blackbox
seq=250 t=4294955865 cpu=0 ev=end task=attitude
seq=251 t=4294955996 cpu=1 ev=begin task=mixer
seq=252 t=4294956296 cpu=0 ev=begin task=imu_irq
seq=253 t=4294956325 cpu=1 ev=end task=mixer
seq=254 t=4294956410 cpu=0 ev=end task=imu_irq
seq=255 t=4294957296 cpu=0 ev=begin task=imu_irq
seq=0 t=4294957390 cpu=0 ev=end task=imu_irq
seq=1 t=4294957446 cpu=0 ev=begin task=attitude
seq=2 t=4294957463 cpu=1 ev=suspend task=blackbox
seq=3 t=4294958142 cpu=0 ev=end task=attitude
seq=4 t=4294958142 cpu=0 ev=begin task=navigation
seq=5 t=4294958296 cpu=0 ev=begin task=imu_irq
seq=6 t=4294958386 cpu=0 ev=end task=imu_irq
seq=7 t=4294958496 cpu=1 ev=begin task=mixer
seq=8 t=4294958840 cpu=1 ev=begin task=radio_irq
seq=9 t=4294958986 cpu=1 ev=end task=radio_irq
seq=10 t=4294959132 cpu=1 ev=end task=mixer
seq=11 t=4294959296 cpu=0 ev=begin task=imu_irq
seq=12 t=4294959379 cpu=0 ev=end task=imu_irq
seq=13 t=4294959672 cpu=1 ev=resume task=blackbox
seq=23 t=4294961389 cpu=0 ev=end task=imu_irq
seq=24 t=4294961415 cpu=1 ev=resume task=blackbox
seq=25 t=4294961725 cpu=0 ev=resume task=navigation
seq=26 t=4294962086 cpu=1 ev=end task=blackbox
seq=27 t=4294962222 cpu=1 ev=begin task=radio_irq
seq=28 t=4294962296 cpu=0 ev=begin task=imu_irq
seq=29 t=4294962383 cpu=1 ev=end task=radio_irq
seq=30 t=4294962391 cpu=0 ev=end task=imu_irq
seq=31 t=4294962446 cpu=0 ev=begin task=attitude
seq=32 t=4294963061 cpu=0 ev=end task=attitude
seq=33 t=4294963296 cpu=0 ev=begin task=imu_irq
seq=34 t=4294963364 cpu=0 ev=end task=imu_irq
seq=35 t=4294963496 cpu=1 ev=begin task=mixer
seq=36 t=4294963497 cpu=0 ev=end task=navigation
seq=37 t=4294963977 cpu=1 ev=end task=mixer
seq=38 t=4294963977 cpu=1 ev=begin task=blackbox
seq=39 t=4294964296 cpu=0 ev=begin task=imu_irq
seq=40 t=4294964379 cpu=0 ev=end task=imu_irq
seq=41 t=4294964946 cpu=0 ev=begin task=attitude
seq=42 t=4294965296 cpu=0 ev=begin task=imu_irq
seq=43 t=4294965388 cpu=0 ev=end task=imu_irq
seq=44 t=4294965615 cpu=0 ev=end task=attitude
seq=45 t=4294965703 cpu=1 ev=suspend task=blackbox
seq=46 t=4294965996 cpu=1 ev=begin task=mixer
seq=47 t=4294966296 cpu=0 ev=begin task=imu_irq
seq=48 t=4294966412 cpu=0 ev=end task=imu_irq
seq=49 t=4294966413 cpu=1 ev=end task=mixer
seq=50 t=4294966455 cpu=1 ev=begin task=radio_irq
seq=51 t=4294966652 cpu=1 ev=end task=radio_irq
seq=52 t=0 cpu=0 ev=begin task=imu_irq
seq=53 t=100 cpu=0 ev=end task=imu_irq
seq=54 t=150 cpu=0 ev=begin task=attitude
seq=55 t=463 cpu=1 ev=resume task=blackbox
seq=56 t=745 cpu=0 ev=end task=attitude
seq=57 t=745 cpu=0 ev=begin task=navigation
seq=58 t=1000 cpu=0 ev=begin task=imu_irq
seq=59 t=1112 cpu=0 ev=end task=imu_irq
seq=60 t=1200 cpu=1 ev=begin task=mixer
seq=61 t=1537 cpu=1 ev=end task=mixer
seq=62 t=1930 cpu=1 ev=suspend task=blackbox
seq=63 t=2000 cpu=0 ev=begin task=imu_irq
seq=64 t=2105 cpu=0 ev=end task=imu_irq
seq=65 t=2607 cpu=1 ev=resume task=blackbox
seq=66 t=2650 cpu=0 ev=begin task=attitude
seq=67 t=3000 cpu=0 ev=begin task=imu_irq
seq=68 t=3085 cpu=0 ev=end task=imu_irq
seq=69 t=3321 cpu=1 ev=end task=blackbox
seq=70 t=3564 cpu=0 ev=end task=attitude
seq=71 t=3609 cpu=1 ev=begin task=radio_irq
seq=72 t=3748 cpu=1 ev=end task=radio_irq
seq=73 t=3748 cpu=1 ev=begin task=mixer
seq=74 t=4000 cpu=0 ev=begin task=imu_irq
seq=75 t=4116 cpu=0 ev=end task=imu_irq
seq=76 t=4286 cpu=1 ev=end task=mixer
seq=77 t=4300 cpu=1 ev=begin task=blackbox
seq=78 t=4350 cpu=0 ev=suspend task=navigation
seq=79 t=5000 cpu=0 ev=begin task=imu_irq
seq=80 t=5115 cpu=0 ev=end task=imu_irq
seq=81 t=5150 cpu=0 ev=begin task=attitude
seq=82 t=5580 cpu=1 ev=begin task=radio_irq
seq=83 t=5737 cpu=0 ev=end task=attitude
seq=84 t=5751 cpu=1 ev=end task=radio_irq
seq=85 t=5775 cpu=0 ev=resume task=navigation
seq=86 t=5856 cpu=1 ev=suspend task=blackbox
seq=87 t=6000 cpu=0 ev=begin task=imu_irq
seq=88 t=6104 cpu=0 ev=end task=imu_irq
seq=89 t=6200 cpu=1 ev=begin task=mixer
seq=90 t=6649 cpu=1 ev=end task=mixer
seq=91 t=7000 cpu=0 ev=begin task=imu_irq
seq=92 t=7102 cpu=0 ev=end task=imu_irq
seq=93 t=7481 cpu=0 ev=end task=navigation
seq=94 t=7650 cpu=0 ev=begin task=attitude
seq=95 t=7826 cpu=1 ev=resume task=blackbox
seq=96 t=8000 cpu=0 ev=begin task=imu_irq
seq=97 t=8093 cpu=0 ev=end task=imu_irq
seq=98 t=8217 cpu=1 ev=begin task=radio_irq
seq=99 t=8397 cpu=1 ev=end task=radio_irq
seq=100 t=8445 cpu=0 ev=end task=attitude
seq=101 t=8700 cpu=1 ev=begin task=mixer
seq=102 t=9000 cpu=0 ev=begin task=imu_irq
seq=103 t=9091 cpu=0 ev=end task=imu_irq
seq=104 t=9229 cpu=1 ev=end task=mixer
seq=105 t=9359 cpu=1 ev=suspend task=blackbox
seq=106 t=10000 cpu=0 ev=begin task=imu_irq
seq=107 t=10079 cpu=1 ev=resume task=blackbox
seq=108 t=10113 cpu=0 ev=end task=imu_irq
seq=109 t=10150 cpu=0 ev=begin task=attitude
seq=110 t=10656 cpu=1 ev=end task=blackbox
seq=111 t=10867 cpu=0 ev=end task=attitude
seq=112 t=10867 cpu=0 ev=begin task=navigation
seq=113 t=11000 cpu=0 ev=begin task=imu_irq
seq=114 t=11112 cpu=0 ev=end task=imu_irq
seq=115 t=11200 cpu=1 ev=begin task=mixer
seq=116 t=11712 cpu=1 ev=end task=mixer
seq=117 t=12000 cpu=0 ev=begin task=imu_irq
seq=118 t=12090 cpu=0 ev=end task=imu_irq
seq=119 t=12300 cpu=1 ev=begin task=blackbox
seq=120 t=12570 cpu=1 ev=begin task=radio_irq
seq=121 t=12650 cpu=0 ev=begin task=attitude
seq=122 t=12740 cpu=1 ev=end task=radio_irq
seq=123 t=13000 cpu=0 ev=begin task=imu_irq
seq=124 t=13113 cpu=0 ev=end task=imu_irq
seq=128 t=14103 cpu=0 ev=end task=imu_irq
seq=129 t=14179 cpu=1 ev=end task=mixer
seq=130 t=14321 cpu=0 ev=suspend task=navigation
seq=131 t=14762 cpu=1 ev=suspend task=blackbox
seq=132 t=15000 cpu=0 ev=begin task=imu_irq
seq=133 t=15091 cpu=0 ev=end task=imu_irq
seq=134 t=15150 cpu=0 ev=begin task=attitude
seq=135 t=15760 cpu=0 ev=end task=attitude
seq=136 t=15760 cpu=0 ev=resume task=navigation
seq=137 t=16000 cpu=0 ev=begin task=imu_irq
seq=138 t=16083 cpu=0 ev=end task=imu_irq
seq=139 t=16200 cpu=1 ev=begin task=mixer
seq=140 t=16563 cpu=1 ev=end task=mixer
seq=141 t=16776 cpu=1 ev=resume task=blackbox
seq=142 t=16924 cpu=1 ev=begin task=radio_irq
seq=143 t=17000 cpu=0 ev=begin task=imu_irq
seq=144 t=17094 cpu=1 ev=end task=radio_irq
seq=145 t=17102 cpu=0 ev=end task=imu_irq
seq=146 t=17551 cpu=0 ev=end task=navigation
seq=147 t=17650 cpu=0 ev=begin task=attitude
seq=148 t=17701 cpu=1 ev=suspend task=blackbox
seq=149 t=18000 cpu=0 ev=begin task=imu_irq
seq=150 t=18112 cpu=0 ev=end task=imu_irq
seq=151 t=18350 cpu=0 ev=end task=attitude
seq=152 t=18557 cpu=1 ev=resume task=blackbox
seq=153 t=18700 cpu=1 ev=begin task=mixer
seq=154 t=19000 cpu=0 ev=begin task=imu_irq
seq=155 t=19080 cpu=0 ev=end task=imu_irq
seq=156 t=19080 cpu=1 ev=end task=mixer
seq=157 t=19705 cpu=1 ev=end task=blackbox
seq=158 t=20000 cpu=0 ev=begin task=imu_irq
seq=159 t=20112 cpu=0 ev=end task=imu_irq
seq=160 t=20150 cpu=0 ev=begin task=attitude
seq=161 t=20300 cpu=1 ev=begin task=blackbox
seq=162 t=20794 cpu=0 ev=end task=attitude
seq=163 t=20794 cpu=0 ev=begin task=navigation
