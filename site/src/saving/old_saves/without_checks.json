{"profile":{"tallies":[{"seen":3,"passed":3,"run":3,"slips":0,"open_slips":0,"last_slip":0},{"seen":3,"passed":3,"run":3,"slips":0,"open_slips":0,"last_slip":0},{"seen":3,"passed":3,"run":3,"slips":0,"open_slips":0,"last_slip":0},{"seen":3,"passed":3,"run":3,"slips":0,"open_slips":0,"last_slip":0}],"answered":12,"right":12,"just_passed":"overcaution"},"case":{"number":12,"question":{"publisher":"Calderune Office of Figures","metric":"factories","timeline":{"periods":[{"first_day":14791,"last_day":14821,"first":{"day":14840,"minute":600},"revised":{"day":14860,"minute":965},"final":{"day":14890,"minute":600}},{"first_day":14822,"last_day":14852,"first":{"day":14866,"minute":420},"revised":{"day":14890,"minute":420},"final":{"day":14914,"minute":540}},{"first_day":14853,"last_day":14882,"first":{"day":14895,"minute":420},"revised":{"day":14916,"minute":1020},"final":{"day":14944,"minute":990}}],"values":[-14,-21,-26,-29,-36,-43,-37,-39,-41]},"asked":1,"decision":{"day":14914,"minute":570},"gap":"overcaution","rank":"senior","vendor_offset":-3},"reason":"survey"},"attempts":[{"case":{"number":1,"question":{"publisher":"Calderune Office of Figures","metric":"growth","timeline":{"periods":[{"first_day":18262,"last_day":18352,"first":{"day":18383,"minute":990},"revised":{"day":18428,"minute":600},"final":{"day":18472,"minute":990}},{"first_day":18353,"last_day":18443,"first":{"day":18479,"minute":420},"revised":{"day":18515,"minute":420},"final":{"day":18561,"minute":840}}],"values":[-8,-10,-7,-14,-9,-4]},"asked":0,"decision":{"day":18372,"minute":570},"gap":"period_end","rank":"trainee","vendor_offset":0},"reason":"survey"}},{"case":{"number":2,"question":{"publisher":"Statistics Veldmark","metric":"hiring","timeline":{"periods":[{"first_day":17348,"last_day":17378,"first":{"day":17393,"minute":965},"revised":{"day":17414,"minute":420},"final":{"day":17441,"minute":1020}},{"first_day":17379,"last_day":17409,"first":{"day":17427,"minute":1020},"revised":{"day":17455,"minute":965},"final":{"day":17485,"minute":965}}],"values":[56,39,17,2,16,43]},"asked":1,"decision":{"day":17455,"minute":960},"gap":"after_close","rank":"trainee","vendor_offset":0},"reason":"survey"},"pick":2},{"case":{"number":3,"question":{"publisher":"Arrow Isles Census Bureau","metric":"factories","timeline":{"periods":[{"first_day":17713,"last_day":17743,"first":{"day":17763,"minute":600},"revised":{"day":17784,"minute":840},"final":{"day":17813,"minute":1020}},{"first_day":17744,"last_day":17774,"first":{"day":17793,"minute":1020},"revised":{"day":17819,"minute":510},"final":{"day":17849,"minute":1020}}],"values":[-5,-4,1,-3,-2,-7]},"asked":1,"decision":{"day":17807,"minute":955},"gap":"final_revision","rank":"trainee","vendor_offset":0},"reason":"survey"},"pick":-3},{"case":{"number":4,"question":{"publisher":"Arrow Isles Census Bureau","metric":"hiring","timeline":{"periods":[{"first_day":16526,"last_day":16555,"first":{"day":16568,"minute":965},"revised":{"day":16589,"minute":1020},"final":{"day":16622,"minute":840}},{"first_day":16556,"last_day":16586,"first":{"day":16605,"minute":965},"revised":{"day":16629,"minute":840},"final":{"day":16657,"minute":1020}}],"values":[66,68,75,67,45,34]},"asked":0,"decision":{"day":16591,"minute":570},"gap":"overcaution","rank":"trainee","vendor_offset":0},"reason":"survey"},"pick":68},{"case":{"number":5,"question":{"publisher":"Arrow Isles Census Bureau","metric":"housing","timeline":{"periods":[{"first_day":14975,"last_day":15005,"first":{"day":15019,"minute":420},"revised":{"day":15041,"minute":420},"final":{"day":15069,"minute":965}},{"first_day":15006,"last_day":15033,"first":{"day":15048,"minute":1020},"revised":{"day":15075,"minute":510},"final":{"day":15100,"minute":510}},{"first_day":15034,"last_day":15064,"first":{"day":15076,"minute":600},"revised":{"day":15099,"minute":1020},"final":{"day":15131,"minute":840}}],"values":[182,203,218,236,243,262,264,250,229]},"asked":2,"decision":{"day":15099,"minute":955},"gap":"after_close","rank":"analyst","vendor_offset":0},"reason":"survey"},"pick":264},{"case":{"number":6,"question":{"publisher":"Arrow Isles Census Bureau","metric":"hiring","timeline":{"periods":[{"first_day":14883,"last_day":14913,"first":{"day":14930,"minute":965},"revised":{"day":14956,"minute":600},"final":{"day":14984,"minute":1020}},{"first_day":14914,"last_day":14943,"first":{"day":14956,"minute":965},"revised":{"day":14984,"minute":600},"final":{"day":15012,"minute":840}},{"first_day":14944,"last_day":14974,"first":{"day":14991,"minute":510},"revised":{"day":15014,"minute":840},"final":{"day":15044,"minute":510}}],"values":[228,199,175,141,165,169,161,179,155]},"asked":2,"decision":{"day":15047,"minute":955},"gap":"overcaution","rank":"analyst","vendor_offset":0},"reason":"survey"},"pick":155},{"case":{"number":7,"question":{"publisher":"Calderune Office of Figures","metric":"hiring","timeline":{"periods":[{"first_day":19905,"last_day":19935,"first":{"day":19947,"minute":600},"revised":{"day":19971,"minute":990},"final":{"day":20003,"minute":1020}},{"first_day":19936,"last_day":19966,"first":{"day":19982,"minute":965},"revised":{"day":20006,"minute":600},"final":{"day":20032,"minute":1020}},{"first_day":19967,"last_day":19996,"first":{"day":20010,"minute":420},"revised":{"day":20031,"minute":420},"final":{"day":20055,"minute":510}}],"values":[289,301,270,266,292,327,345,336,365]},"asked":1,"decision":{"day":19972,"minute":960},"gap":"period_end","rank":"analyst","vendor_offset":0},"reason":"survey"}},{"case":{"number":8,"question":{"publisher":"Arrow Isles Census Bureau","metric":"growth","timeline":{"periods":[{"first_day":19905,"last_day":19996,"first":{"day":20024,"minute":510},"revised":{"day":20062,"minute":990},"final":{"day":20102,"minute":420}},{"first_day":19997,"last_day":20088,"first":{"day":20117,"minute":420},"revised":{"day":20154,"minute":420},"final":{"day":20200,"minute":965}},{"first_day":20089,"last_day":20178,"first":{"day":20213,"minute":420},"revised":{"day":20257,"minute":510},"final":{"day":20304,"minute":420}}],"values":[15,12,14,13,8,16,17,18,19]},"asked":2,"decision":{"day":20298,"minute":955},"gap":"final_revision","rank":"analyst","vendor_offset":0},"reason":"survey"},"pick":18},{"case":{"number":9,"question":{"publisher":"Nine Lanterns Tea","metric":"revenue","timeline":{"periods":[{"first_day":16071,"last_day":16160,"first":{"day":16195,"minute":1020},"revised":{"day":16237,"minute":420},"final":{"day":16286,"minute":965}},{"first_day":16161,"last_day":16251,"first":{"day":16281,"minute":600},"revised":{"day":16325,"minute":510},"final":{"day":16370,"minute":1020}},{"first_day":16252,"last_day":16343,"first":{"day":16374,"minute":965},"revised":{"day":16419,"minute":840},"final":{"day":16461,"minute":420}}],"values":[3958,3957,4002,3943,3976,3910,3848,3895,3834]},"asked":0,"decision":{"day":16195,"minute":960},"gap":"after_close","rank":"senior","vendor_offset":5},"reason":"survey"}},{"case":{"number":10,"question":{"publisher":"Marlowe Pike Hardware","metric":"revenue","timeline":{"periods":[{"first_day":19631,"last_day":19722,"first":{"day":19758,"minute":420},"revised":{"day":19802,"minute":510},"final":{"day":19842,"minute":1020}},{"first_day":19723,"last_day":19813,"first":{"day":19842,"minute":420},"revised":{"day":19886,"minute":510},"final":{"day":19929,"minute":420}},{"first_day":19814,"last_day":19904,"first":{"day":19933,"minute":965},"revised":{"day":19975,"minute":420},"final":{"day":20019,"minute":600}}],"values":[4154,4116,4076,4094,4067,4122,4072,4134,4165]},"asked":2,"decision":{"day":19916,"minute":955},"gap":"period_end","rank":"senior","vendor_offset":-3},"reason":"survey"}},{"case":{"number":11,"question":{"publisher":"Pellam Grocers","metric":"earnings","timeline":{"periods":[{"first_day":19083,"last_day":19173,"first":{"day":19207,"minute":510},"revised":{"day":19247,"minute":510},"final":{"day":19290,"minute":840}},{"first_day":19174,"last_day":19265,"first":{"day":19297,"minute":510},"revised":{"day":19333,"minute":420},"final":{"day":19375,"minute":990}},{"first_day":19266,"last_day":19357,"first":{"day":19394,"minute":420},"revised":{"day":19438,"minute":840},"final":{"day":19480,"minute":1020}}],"values":[338,341,347,337,342,335,327,329,328]},"asked":1,"decision":{"day":19298,"minute":955},"gap":"final_revision","rank":"senior","vendor_offset":0},"reason":"survey"},"pick":337},{"case":{"number":12,"question":{"publisher":"Calderune Office of Figures","metric":"factories","timeline":{"periods":[{"first_day":14791,"last_day":14821,"first":{"day":14840,"minute":600},"revised":{"day":14860,"minute":965},"final":{"day":14890,"minute":600}},{"first_day":14822,"last_day":14852,"first":{"day":14866,"minute":420},"revised":{"day":14890,"minute":420},"final":{"day":14914,"minute":540}},{"first_day":14853,"last_day":14882,"first":{"day":14895,"minute":420},"revised":{"day":14916,"minute":1020},"final":{"day":14944,"minute":990}}],"values":[-14,-21,-26,-29,-36,-43,-37,-39,-41]},"asked":1,"decision":{"day":14914,"minute":570},"gap":"overcaution","rank":"senior","vendor_offset":-3},"reason":"survey"},"pick":-43}]}
