-89.5 -168 --covariance 4e-10 1e-10 1e-10 9e-10 --unit degrees --central-meridian 3 --scale 0.9996 --false-easting 500000 --false-northing 0 | 491267.208244 -10053102.320018 2.232992 0.028820 9.124682
-89.5 58 --covariance 2.5 -1.5 -1.5 1.25 --unit arcseconds --central-meridian -177 --scale 1 --false-easting 0 --false-northing 10000000 | -45747.362693 -33998.784104 49.058468 0.160180 54.698978
-89.5 78 --covariance 1e-12 0 0 7e-14 --unit radians --central-meridian 171 --scale 0.5 --false-easting -250 --false-northing -75 | -28135.571552 -5002519.304085 3.199916 0.007388 86.999886
-89.5 -52 --covariance 1e-8 -3e-8 -3e-8 9e-8 --unit degrees --central-meridian 3 --scale 0.9996 --false-easting 500000 --false-northing 0 | 454270.936252 -9965944.701452 11.169032 0.000000 123.501386
-89.5 -179 --covariance 0.01 0.0299999 0.0299999 0.09 --unit arcseconds --central-meridian -177 --scale 1 --false-easting 0 --false-northing 10000000 | -1949.006658 53847.227393 3.103671 0.000210 179.499710
-89.5 -161 --covariance 0 0 0 1e-11 --unit radians --central-meridian 171 --scale 0.5 --false-easting -250 --false-northing -75 | 12859.190376 -4976402.750445 0.088301 0.000000 117.999096
-89.5 93 --covariance 0.04 0.01 0.01 0.03 --unit degrees --central-meridian 3 --scale 0.9996 --false-easting 500000 --false-northing 0 | 555825.345219 -9997964.943021 22330.746631 161.577026 90.125005
-89.5 -73 --covariance 4e-10 1e-10 1e-10 9e-10 --unit degrees --central-meridian -177 --scale 1 --false-easting 0 --false-northing 10000000 | 54188.688882 -15476.658377 2.233963 0.028833 104.125531
-89.5 -43 --covariance 2.5 -1.5 -1.5 1.25 --unit arcseconds --central-meridian 171 --scale 0.5 --false-easting -250 --false-northing -75 | 15364.541931 -5024207.668892 24.528899 0.080089 145.701015
-62 -168 --covariance 1e-12 0 0 7e-14 --unit radians --central-meridian 3 --scale 0.9996 --false-easting 500000 --false-northing 0 | 29693.195078 -13089038.573415 6.400115 0.796142 7.960972
-62 58 --covariance 1e-8 -3e-8 -3e-8 9e-8 --unit degrees --central-meridian -177 --scale 1 --false-easting 0 --false-northing 10000000 | -2592485.500249 -1894753.571958 20.873937 0.000000 176.926873
-62 78 --covariance 0.01 0.0299999 0.0299999 0.09 --unit arcseconds --central-meridian 171 --scale 0.5 --false-easting -250 --false-northing -75 | -1626206.158901 -5089992.740650 3.029273 0.003690 141.269301
-62 -52 --covariance 0 0 0 1e-11 --unit radians --central-meridian 3 --scale 0.9996 --false-easting 500000 --false-northing 0 | -2091448.506049 -8105934.215513 10.280299 0.000000 38.408435
-62 -179 --covariance 0.04 0.01 0.01 0.03 --unit degrees --central-meridian -177 --scale 1 --false-easting 0 --false-northing 10000000 | -104784.593692 3121454.076662 22472.457445 8620.691762 6.103031
-62 -161 --covariance 4e-10 1e-10 1e-10 9e-10 --unit degrees --central-meridian 171 --scale 0.5 --false-easting -250 --false-northing -75 | 716234.347631 -3597665.395101 1.157412 0.784356 37.683614
-62 93 --covariance 2.5 -1.5 -1.5 1.25 --unit arcseconds --central-meridian 3 --scale 0.9996 --false-easting 500000 --false-northing 0 | 3755881.715794 -9997964.943021 57.627419 9.370227 73.806258
-62 -73 --covariance 1e-12 0 0 7e-14 --unit radians --central-meridian -177 --scale 1 --false-easting 0 --false-northing 10000000 | 3143800.443138 -819905.148405 7.171584 0.892109 105.762885
-62 -43 --covariance 1e-8 -3e-8 -3e-8 9e-8 --unit degrees --central-meridian 171 --scale 0.5 --false-easting -250 --false-northing -75 | 859282.476162 -6328519.737070 9.985090 0.000000 94.556386
-31 -168 --covariance 0.01 0.0299999 0.0299999 0.09 --unit arcseconds --central-meridian 3 --scale 0.9996 --false-easting 500000 --false-northing 0 | -360862.787621 -16531325.455272 8.608483 0.007481 73.509464
-31 58 --covariance 0 0 0 1e-11 --unit radians --central-meridian -177 --scale 1 --false-easting 0 --false-northing 10000000 | -5564420.997398 -4860644.897238 24.319350 0.000000 126.468181
-31 78 --covariance 0.04 0.01 0.01 0.03 --unit degrees --central-meridian 171 --scale 0.5 --false-easting -250 --false-northing -75 | -4070892.202732 -5276546.778459 22216.710233 14593.237592 106.347269
-31 -52 --covariance 4e-10 1e-10 1e-10 9e-10 --unit degrees --central-meridian 3 --scale 0.9996 --false-easting 500000 --false-northing 0 | -5062195.228999 -5141229.246763 4.100675 3.014942 37.156055
-31 -179 --covariance 2.5 -1.5 -1.5 1.25 --unit arcseconds --central-meridian -177 --scale 1 --false-easting 0 --false-northing 10000000 | -191026.874731 6567308.079710 55.342234 13.821901 149.629504
-31 -161 --covariance 1e-12 0 0 7e-14 --unit radians --central-meridian 171 --scale 0.5 --false-easting -250 --false-northing -75 | 1361363.202551 -1895954.673530 3.470925 0.791052 15.329026
-31 93 --covariance 1e-8 -3e-8 -3e-8 9e-8 --unit degrees --central-meridian 3 --scale 0.9996 --false-easting 500000 --false-northing 0 | 8665626.454794 -9997964.943021 59.224960 0.000000 21.154527
-31 -73 --covariance 0.01 0.0299999 0.0299999 0.09 --unit arcseconds --central-meridian -177 --scale 1 --false-easting 0 --false-northing 10000000 | 7610219.106668 -2433782.237388 15.317235 0.013311 4.431940
-31 -43 --covariance 0 0 0 1e-11 --unit radians --central-meridian 171 --scale 0.5 --false-easting -250 --false-northing -75 | 1666548.757901 -8011443.156453 9.863943 0.000000 70.816565
-4 -168 --covariance 0.04 0.01 0.01 0.03 --unit degrees --central-meridian 3 --scale 0.9996 --false-easting 500000 --false-northing 0 | -503172.567783 -19548271.831890 24078.785548 17325.608184 32.693035
-4 58 --covariance 4e-10 1e-10 1e-10 9e-10 --unit degrees --central-meridian -177 --scale 1 --false-easting 0 --false-northing 10000000 | -7337307.284846 -9230079.849979 5.879443 3.768942 84.974818
-4 116 --covariance 2.5 -1.5 -1.5 1.25 --unit arcseconds --central-meridian 171 --scale 0.5 --false-easting -250 --false-northing -75 | -3668903.642423 -387000.804323 50.246950 13.450888 140.412819
-4 1 --covariance 1e-12 0 0 7e-14 --unit radians --central-meridian 3 --scale 0.9996 --false-easting 500000 --false-northing 0 | 277943.616992 -442397.822899 6.337082 1.683767 179.860429
-4 -149 --covariance 1e-8 -3e-8 -3e-8 9e-8 --unit degrees --central-meridian -177 --scale 1 --false-easting 0 --false-northing 10000000 | 3240658.346787 9498813.703749 39.765882 0.000000 110.490266
-4 -43 --covariance 0.01 0.0299999 0.0299999 0.09 --unit arcseconds --central-meridian 171 --scale 0.5 --false-easting -250 --false-northing -75 | 2008830.373593 -9735072.571091 5.883083 0.004542 68.935862
0 -168 --covariance 0 0 0 1e-11 --unit radians --central-meridian 3 --scale 0.9996 --false-easting 500000 --false-northing 0 | -505646.899516 19995929.886042 20.414412 0.000000 90.000000
0 58 --covariance 0.04 0.01 0.01 0.03 --unit degrees --central-meridian -177 --scale 1 --false-easting 0 --false-northing 10000000 | -7376342.185919 30003931.458625 41795.526866 30105.707214 32.261054
0 116 --covariance 4e-10 1e-10 1e-10 9e-10 --unit degrees --central-meridian 171 --scale 0.5 --false-easting -250 --false-northing -75 | -3688421.092959 -75.000000 2.962005 1.894395 79.269471
0 1 --covariance 2.5 -1.5 -1.5 1.25 --unit arcseconds --central-meridian 3 --scale 0.9996 --false-easting 500000 --false-northing 0 | 277404.560324 0.000000 57.594458 15.432241 146.104603
0 -149 --covariance 1e-12 0 0 7e-14 --unit radians --central-meridian -177 --scale 1 --false-easting 0 --false-northing 10000000 | 3249972.337647 10000000.000000 7.182179 1.913032 0.000000
0 -43 --covariance 1e-8 -3e-8 -3e-8 9e-8 --unit degrees --central-meridian 171 --scale 0.5 --false-easting -250 --false-northing -75 | 2015130.559572 10001890.729313 21.249298 0.000000 108.319804
17 -168 --covariance 0.01 0.0299999 0.0299999 0.09 --unit arcseconds --central-meridian 3 --scale 0.9996 --false-easting 500000 --false-northing 0 | -461291.162843 18094169.666901 9.494971 0.007583 68.240806
17 58 --covariance 0 0 0 1e-11 --unit radians --central-meridian -177 --scale 1 --false-easting 0 --false-northing 10000000 | -6730831.447093 26884777.441967 31.146738 0.000000 67.134953
17 116 --covariance 0.04 0.01 0.01 0.03 --unit degrees --central-meridian 171 --scale 0.5 --false-easting -250 --false-northing -75 | -3365665.723546 1559502.008329 19009.950003 13395.854571 51.651676
17 1 --covariance 4e-10 1e-10 1e-10 9e-10 --unit degrees --central-meridian 3 --scale 0.9996 --false-easting 500000 --false-northing 0 | 287077.434549 1880641.863945 3.233979 2.156528 78.609966
17 -149 --covariance 2.5 -1.5 -1.5 1.25 --unit arcseconds --central-meridian -177 --scale 1 --false-easting 0 --false-northing 10000000 | 3084770.311795 12114296.863214 63.674785 16.755368 138.622975
17 -43 --covariance 1e-12 0 0 7e-14 --unit radians --central-meridian 171 --scale 0.5 --false-easting -250 --false-northing -75 | 1904169.418359 8880872.103587 3.756269 0.956248 11.183033
48 -168 --covariance 1e-8 -3e-8 -3e-8 9e-8 --unit degrees --central-meridian 3 --scale 0.9996 --false-easting 500000 --false-northing 0 | -171063.799858 14640308.056855 25.125189 0.000000 109.698563
48 58 --covariance 0.01 0.0299999 0.0299999 0.09 --unit arcseconds --central-meridian -177 --scale 1 --false-easting 0 --false-northing 10000000 | -3934030.955984 23046795.002943 8.301363 0.008539 16.847365
48 78 --covariance 0 0 0 1e-11 --unit radians --central-meridian 171 --scale 0.5 --false-easting -250 --false-northing -75 | -2578967.180711 5151173.914852 9.076191 0.000000 4.024223
48 -52 --covariance 0.04 0.01 0.01 0.03 --unit degrees --central-meridian 3 --scale 0.9996 --false-easting 500000 --false-northing 0 | -3432457.343602 6954353.601100 27103.595629 14501.478086 60.178448
48 -179 --covariance 4e-10 1e-10 1e-10 9e-10 --unit degrees --central-meridian -177 --scale 1 --false-easting 0 --false-northing 10000000 | -149247.573991 15320363.759386 2.410870 2.037283 47.637951
48 -161 --covariance 2.5 -1.5 -1.5 1.25 --unit arcseconds --central-meridian 171 --scale 0.5 --false-easting -250 --false-northing -75 | 1038570.919534 2855186.369007 27.839911 5.968310 135.377994
48 93 --covariance 1e-12 0 0 7e-14 --unit radians --central-meridian 3 --scale 0.9996 --false-easting 500000 --false-northing 0 | 5665927.461992 9997964.943021 8.558830 1.519787 90.000000
48 -73 --covariance 1e-8 -3e-8 -3e-8 9e-8 --unit degrees --central-meridian -177 --scale 1 --false-easting 0 --false-northing 10000000 | 4944058.427932 21371067.627788 32.837054 0.000000 7.902641
48 -43 --covariance 0.01 0.0299999 0.0299999 0.09 --unit arcseconds --central-meridian 171 --scale 0.5 --false-easting -250 --false-northing -75 | 1256282.047011 7049285.314415 3.744266 0.003851 90.222233
83 -168 --covariance 0 0 0 1e-11 --unit radians --central-meridian 3 --scale 0.9996 --false-easting 500000 --false-northing 0 | 378034.654761 10769942.953738 2.465644 0.000000 81.065998
83 58 --covariance 0.04 0.01 0.01 0.03 --unit degrees --central-meridian -177 --scale 1 --false-easting 0 --false-northing 10000000 | -640971.316165 20451900.000719 22458.099737 2267.462503 126.964904
83 78 --covariance 4e-10 1e-10 1e-10 9e-10 --unit degrees --central-meridian 171 --scale 0.5 --false-easting -250 --false-northing -75 | -391592.900474 5021468.583208 1.125675 0.202725 94.826291
83 -52 --covariance 2.5 -1.5 -1.5 1.25 --unit arcseconds --central-meridian 3 --scale 0.9996 --false-easting 500000 --false-northing 0 | -140714.927638 9548210.645323 49.407598 2.241169 50.607187
83 -179 --covariance 1e-12 0 0 7e-14 --unit radians --central-meridian -177 --scale 1 --false-easting 0 --false-northing 10000000 | -27217.417599 19220618.619916 6.398691 0.206337 1.985104
83 -161 --covariance 1e-8 -3e-8 -3e-8 9e-8 --unit degrees --central-meridian 171 --scale 0.5 --false-easting -250 --false-northing -75 | 183014.774400 4655377.320860 5.955180 0.000000 132.092646
83 93 --covariance 0.01 0.0299999 0.0299999 0.09 --unit arcseconds --central-meridian 3 --scale 0.9996 --false-easting 500000 --false-northing 0 | 1283457.172898 9997964.943021 3.326484 0.002770 110.084621
83 -73 --covariance 0 0 0 1e-11 --unit radians --central-meridian -177 --scale 1 --false-easting 0 --false-northing 10000000 | 760266.277024 20191995.489917 2.483606 0.000000 165.899061
83 -43 --covariance 0.04 0.01 0.01 0.03 --unit degrees --central-meridian 171 --scale 0.5 --false-easting -250 --false-northing -75 | 218138.856382 5325490.463195 11198.994189 1130.696706 35.564827
-90 -168 --covariance 0.0004 0.0001 0.0001 0.0009 --unit metres --central-meridian 3 --scale 0.9996 --false-easting 500000 --false-northing 0 | 500000.000000 -9997964.943021 0.030307 0.019505 88.099295
-90 58 --covariance 2500 -1500 -1500 1250 --unit metres --central-meridian -177 --scale 1 --false-easting 0 --false-northing 10000000 | 0.000000 -1965.729313 59.160798 15.811388 21.309932
-90 78 --covariance 9 12 12 16 --unit metres --central-meridian 171 --scale 0.5 --false-easting -250 --false-northing -75 | -250.000000 -5001057.864656 2.500000 0.000000 140.130102
-90 -52 --covariance 0 0 0 7e5 --unit metres --central-meridian 3 --scale 0.9996 --false-easting 500000 --false-northing 0 | 500000.000000 -9997964.943021 836.325363 0.000000 35.000000
-90 -179 --covariance 0.0004 0.0001 0.0001 0.0009 --unit metres --central-meridian -177 --scale 1 --false-easting 0 --false-northing 10000000 | 0.000000 -1965.729313 0.030319 0.019513 77.099295
-90 -161 --covariance 2500 -1500 -1500 1250 --unit metres --central-meridian 171 --scale 0.5 --false-easting -250 --false-northing -75 | -250.000000 -5001057.864656 29.580399 7.905694 174.309932
-90 93 --covariance 9 12 12 16 --unit metres --central-meridian 3 --scale 0.9996 --false-easting 500000 --false-northing 0 | 500000.000000 -9997964.943021 4.998000 0.000000 143.130102
-90 -73 --covariance 0 0 0 7e5 --unit metres --central-meridian -177 --scale 1 --false-easting 0 --false-northing 10000000 | 0.000000 -1965.729313 836.660027 0.000000 14.000000
-90 -43 --covariance 0.0004 0.0001 0.0001 0.0009 --unit metres --central-meridian 171 --scale 0.5 --false-easting -250 --false-northing -75 | -250.000000 -5001057.864656 0.015160 0.009756 45.099295
-62 -168 --covariance 2500 -1500 -1500 1250 --unit metres --central-meridian 3 --scale 0.9996 --false-easting 500000 --false-northing 0 | 29693.195078 -13089038.573415 59.297494 15.847922 154.270905
-62 58 --covariance 9 12 12 16 --unit metres --central-meridian -177 --scale 1 --false-easting 0 --false-northing 10000000 | -2592485.500249 -1894753.571958 5.416393 0.000000 104.721667
-62 78 --covariance 0 0 0 7e5 --unit metres --central-meridian 171 --scale 0.5 --false-easting -250 --false-northing -75 | -1626206.158901 -5089992.740650 473.506543 0.000000 176.604580
-62 -52 --covariance 0.0004 0.0001 0.0001 0.0009 --unit metres --central-meridian 3 --scale 0.9996 --false-easting 500000 --false-northing 0 | -2091448.506049 -8105934.215513 0.032831 0.021129 27.507731
-62 -179 --covariance 2500 -1500 -1500 1250 --unit metres --central-meridian -177 --scale 1 --false-easting 0 --false-northing 10000000 | -104784.593692 3121454.076662 59.168752 15.813514 144.543879
-62 -161 --covariance 9 12 12 16 --unit metres --central-meridian 171 --scale 0.5 --false-easting -250 --false-northing -75 | 716234.347631 -3597665.395101 2.563090 0.000000 78.280495
-62 93 --covariance 0 0 0 7e5 --unit metres --central-meridian 3 --scale 0.9996 --false-easting 500000 --false-northing 0 | 3755881.715794 -9997964.943021 946.998655 0.000000 0.000000
-62 -73 --covariance 0.0004 0.0001 0.0001 0.0009 --unit metres --central-meridian -177 --scale 1 --false-easting 0 --false-northing 10000000 | 3143800.443138 -819905.148405 0.034052 0.021915 4.862180
-62 -43 --covariance 2500 -1500 -1500 1250 --unit metres --central-meridian 171 --scale 0.5 --false-easting -250 --false-northing -75 | 859282.476162 -6328519.737070 30.656442 8.193279 115.531010
0 -168 --covariance 9 12 12 16 --unit metres --central-meridian 3 --scale 0.9996 --false-easting 500000 --false-northing 0 | -505646.899516 19995929.886042 5.060729 0.000000 53.130102
0 58 --covariance 0 0 0 7e5 --unit metres --central-meridian -177 --scale 1 --false-easting 0 --false-northing 10000000 | -7376342.185919 30003931.458625 1468.850212 0.000000 90.000000
0 116 --covariance 0.0004 0.0001 0.0001 0.0009 --unit metres --central-meridian 171 --scale 0.5 --false-easting -250 --false-northing -75 | -3688421.092959 -75.000000 0.026614 0.017128 79.099295
0 1 --covariance 2500 -1500 -1500 1250 --unit metres --central-meridian 3 --scale 0.9996 --false-easting 500000 --false-northing 0 | 277404.560324 0.000000 59.173423 15.814763 146.309932
0 -149 --covariance 9 12 12 16 --unit metres --central-meridian -177 --scale 1 --false-easting 0 --false-northing 10000000 | 3249972.337647 10000000.000000 5.668256 0.000000 53.130102
0 -43 --covariance 0 0 0 7e5 --unit metres --central-meridian 171 --scale 0.5 --false-easting -250 --false-northing -75 | 2015130.559572 10001890.729313 505.373358 0.000000 90.000000
48 -168 --covariance 0.0004 0.0001 0.0001 0.0009 --unit metres --central-meridian 3 --scale 0.9996 --false-easting 500000 --false-northing 0 | -171063.799858 14640308.056855 0.030475 0.019613 72.386098
48 58 --covariance 2500 -1500 -1500 1250 --unit metres --central-meridian -177 --scale 1 --false-easting 0 --false-northing 10000000 | -3934030.955984 23046795.002943 70.729811 18.903337 99.569012
48 78 --covariance 9 12 12 16 --unit metres --central-meridian 171 --scale 0.5 --false-easting -250 --false-northing -75 | -2578967.180711 5151173.914852 3.356330 0.000000 147.154325
48 -52 --covariance 0 0 0 7e5 --unit metres --central-meridian 3 --scale 0.9996 --false-easting 500000 --false-northing 0 | -3432457.343602 6954353.601100 999.870471 0.000000 136.740921
48 -179 --covariance 0.0004 0.0001 0.0001 0.0009 --unit metres --central-meridian -177 --scale 1 --false-easting 0 --false-northing 10000000 | -149247.573991 15320363.759386 0.030328 0.019518 80.585858
48 -161 --covariance 2500 -1500 -1500 1250 --unit metres --central-meridian 171 --scale 0.5 --false-easting -250 --false-northing -75 | 1038570.919534 2855186.369007 31.161432 8.328243 124.742639
48 93 --covariance 9 12 12 16 --unit metres --central-meridian 3 --scale 0.9996 --false-easting 500000 --false-northing 0 | 5665927.461992 9997964.943021 6.717300 0.000000 143.130102
48 -73 --covariance 0 0 0 7e5 --unit metres --central-meridian -177 --scale 1 --false-easting 0 --false-northing 10000000 | 4944058.427932 21371067.627788 1099.080657 0.000000 161.490880
48 -43 --covariance 0.0004 0.0001 0.0001 0.0009 --unit metres --central-meridian 171 --scale 0.5 --false-easting -250 --false-northing -75 | 1256282.047011 7049285.314415 0.016350 0.010522 105.733243
90 -168 --covariance 2500 -1500 -1500 1250 --unit metres --central-meridian 3 --scale 0.9996 --false-easting 500000 --false-northing 0 | 500000.000000 9997964.943021 59.137134 15.805064 137.309932
90 58 --covariance 9 12 12 16 --unit metres --central-meridian -177 --scale 1 --false-easting 0 --false-northing 10000000 | 0.000000 20001965.729313 5.000000 0.000000 178.130102
90 78 --covariance 0 0 0 7e5 --unit metres --central-meridian 171 --scale 0.5 --false-easting -250 --false-northing -75 | -250.000000 5000907.864656 418.330013 0.000000 3.000000
90 -52 --covariance 0.0004 0.0001 0.0001 0.0009 --unit metres --central-meridian 3 --scale 0.9996 --false-easting 500000 --false-northing 0 | 500000.000000 9997964.943021 0.030307 0.019505 134.099295
90 -179 --covariance 2500 -1500 -1500 1250 --unit metres --central-meridian -177 --scale 1 --false-easting 0 --false-northing 10000000 | 0.000000 20001965.729313 59.160798 15.811388 148.309932
90 -161 --covariance 9 12 12 16 --unit metres --central-meridian 171 --scale 0.5 --false-easting -250 --false-northing -75 | -250.000000 5000907.864656 2.500000 0.000000 25.130102
90 93 --covariance 0 0 0 7e5 --unit metres --central-meridian 3 --scale 0.9996 --false-easting 500000 --false-northing 0 | 500000.000000 9997964.943021 836.325363 0.000000 180.000000
90 -73 --covariance 0.0004 0.0001 0.0001 0.0009 --unit metres --central-meridian -177 --scale 1 --false-easting 0 --false-northing 10000000 | 0.000000 20001965.729313 0.030319 0.019513 155.099295
90 -43 --covariance 2500 -1500 -1500 1250 --unit metres --central-meridian 171 --scale 0.5 --false-easting -250 --false-northing -75 | -250.000000 5000907.864656 29.580399 7.905694 0.309932
