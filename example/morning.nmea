\c:1791176340*50\!AIVDM,1,1,,A,142LQh@00124nm@GM<p>4?v0007j,0*38
\c:1791176400*53\!AIVDM,1,1,,A,142LQh@00124nm@GM<p>4?v00000,0*65
\c:1791176460*55\!AIVDM,1,1,,A,142LQh@01E24neLGM=Mv4?v00002,0*62
\c:1791176520*50\!AIVDM,1,1,,A,142LQh@01E24mvNGM@wv4?v00004,0*31
\c:1791176580*5A\!AIVDM,1,1,,A,142LQh@01E24m?PGMDR>4?v00006,0*0D
\c:1791176640*55\!AIVDM,1,1,,A,142LQh@01E24lPTGMH4N4?v00008,0*73
\c:1791176700*50\!AIVDM,1,1,,A,142LQh@01E24kiVGMKVf4?v0000:,0*04
\c:1791176760*56\!AIVDM,1,1,,A,142LQh@01E24k2bGMO8f4?v0000<,0*07
\c:1791176820*5D\!AIVDM,1,1,,A,142LQh@01E24jCdGMRbv4?v0000>,0*24
\c:1791176880*57\!AIVDM,1,1,,A,142LQh@01E24iTfGMV=>4?v0000@,0*5F
\c:1791176940*5A\!AIVDM,1,1,,A,142LQh@01E24hmjGMag>4?v0000B,0*04
\c:1791177000*56\!AIVDM,1,1,,A,142LQh@01E24h6lGMeAN4?v0000D,0*0D
\c:1791177060*50\!AIVDM,1,1,,A,142LQh@01E24gGnGMhkf4?v0000F,0*7C
\c:1791177120*55\!AIVDM,1,1,,A,142LQh@01E24f`rGMlEf4?v0000H,0*62
\c:1791177180*5F\!AIVDM,1,1,,A,142LQh@01E24eqtGMoov4?v0000J,0*4D
\c:1791177240*50\!AIVDM,1,1,,A,142LQh@01E24e;0GMsJ>4?v0000L,0*34
\c:1791177300*55\!AIVDM,1,1,,A,142LQh@01E24dL2GMvtN4?v0000N,0*09
\c:1791177360*53\!AIVDM,1,1,,A,142LQh@01E24ce4GN2NN4?v0000P,0*42
\c:1791177420*50\!AIVDM,1,1,,A,142LQh@01E24bv8GN60f4?v0000R,0*0C
\c:1791177480*5A\!AIVDM,1,1,,A,142LQh@01E24b?:GN9Rv4?v0000T,0*3C
\c:1791177540*57\!AIVDM,1,1,,A,142LQh@01E24aP>GN=4v4?v0000V,0*34
\c:1791177600*50\!AIVDM,1,1,,A,142LQh@00124`i@GN@W>4?v0000`,0*67
\c:1791177660*56\!AIVDM,1,1,,A,142LQh@00124`i@GN@W>4?v0000b,0*65
\c:1791178500*5C\!AIVDM,1,1,,A,142LQhP00124`i@GN@W>4?v00016,0*20
\c:1791178560*5A\!AIVDM,1,1,,A,142LQhP00124`i@GN@W>4?v00018,0*2E
\c:1791178620*5D\!AIVDM,1,1,,A,142LQhP01E24`pdGN@3N4?v0001:,0*70
\c:1791178680*57\!AIVDM,1,1,,A,142LQhP01E24aUDGN<dN4?v0001<,0*59
\c:1791178740*5A\!AIVDM,1,1,,A,142LQhP01E24bAtGN9EN4?v0001>,0*58
\c:1791178800*51\!AIVDM,1,1,,A,142LQhP01E24bvTGN5vN4?v0001@,0*0E
\c:1791178860*57\!AIVDM,1,1,,A,142LQhP01E24cc<GN2WN4?v0001B,0*56
\c:1791178920*52\!AIVDM,1,1,,A,142LQhP01E24dGnGMw@f4?v0001D,0*58
\c:1791178980*58\!AIVDM,1,1,,A,142LQhP01E24e4NGMsqf4?v0001F,0*3D
\c:1791179040*5C\!AIVDM,1,1,,A,142LQhP01E24ei6GMpRf4?v0001H,0*36
\c:1791179100*59\!AIVDM,1,1,,A,142LQhP01E24fMfGMm;f4?v0001J,0*37
\c:1791179160*5F\!AIVDM,1,1,,A,142LQhP01E24g:FGMilf4?v0001L,0*34
\c:1791179220*58\!AIVDM,1,1,,A,142LQhP01E24gnvGMfMf4?v0001N,0*7C
\c:1791179280*52\!AIVDM,1,1,,A,142LQhP01E24hSVGMc6v4?v0001P,0*1E
\c:1791179340*5F\!AIVDM,1,1,,A,142LQhP01E24i@>GMWgv4?v0001R,0*03
\c:1791179400*5C\!AIVDM,1,1,,A,142LQhP01E24itnGMTHv4?v0001T,0*4D
\c:1791179460*5A\!AIVDM,1,1,,A,142LQhP01E24jaNGMQ1v4?v0001V,0*05
\c:1791179520*5F\!AIVDM,1,1,,A,142LQhP01E24kF8GMMbv4?v0001`,0*2C
\c:1791179580*55\!AIVDM,1,1,,A,142LQhP01E24l2hGMJCv4?v0001b,0*2B
\c:1791179640*5A\!AIVDM,1,1,,A,142LQhP01E24lgHGMFu>4?v0001d,0*2A
\c:1791179700*5F\!AIVDM,1,1,,A,142LQhP01E24mL0GMCV>4?v0001f,0*5C
\c:1791179760*59\!AIVDM,1,1,,A,142LQhP01E24n8`GM@?>4?v0001h,0*1F
\c:1791179820*52\!AIVDM,1,1,,A,142LQhP00124nm@GM<p>4?v0001j,0*2E
\c:1791179880*58\!AIVDM,1,1,,A,142LQhP00124nm@GM<p>4?v0001l,0*28
