{"profile":{"tallies":[{"seen":3,"passed":3,"run":3,"slips":0,"open_slips":0,"last_slip":0},{"seen":3,"passed":3,"run":3,"slips":0,"open_slips":0,"last_slip":0},{"seen":5,"passed":4,"run":4,"slips":0,"open_slips":0,"last_slip":0},{"seen":4,"passed":4,"run":4,"slips":1,"open_slips":0,"last_slip":1}],"marks":["passed","passed","passed","passed"],"answered":15,"right":14,"just_passed":"overcaution"},"case":{"number":16,"question":{"publisher":"Arrow Isles Census Bureau","metric":"factories","timeline":{"periods":[{"first_day":15431,"last_day":15460,"first":{"day":15474,"minute":600},"revised":{"day":15495,"minute":990},"final":{"day":15527,"minute":840}},{"first_day":15461,"last_day":15491,"first":{"day":15511,"minute":420},"revised":{"day":15537,"minute":1020},"final":{"day":15565,"minute":600}},{"first_day":15492,"last_day":15521,"first":{"day":15534,"minute":840},"revised":{"day":15562,"minute":840},"final":{"day":15590,"minute":990}}],"values":[2,0,3,7,14,17,19,23,29]},"asked":0,"decision":{"day":15483,"minute":960},"gap":"final_revision","rank":"senior","vendor_offset":-1},"reason":"survey"},"attempts":[{"case":{"number":1,"question":{"publisher":"Harrowgate Outfitters","metric":"earnings","timeline":{"periods":[{"first_day":18262,"last_day":18352,"first":{"day":18386,"minute":965},"revised":{"day":18424,"minute":990},"final":{"day":18465,"minute":965}},{"first_day":18353,"last_day":18443,"first":{"day":18477,"minute":990},"revised":{"day":18516,"minute":965},"final":{"day":18564,"minute":1020}}],"values":[185,184,187,196,193,199]},"asked":0,"decision":{"day":18424,"minute":960},"gap":"after_close","rank":"trainee","vendor_offset":0},"reason":"survey"}},{"case":{"number":2,"question":{"publisher":"Nine Lanterns Tea","metric":"revenue","timeline":{"periods":[{"first_day":17987,"last_day":18077,"first":{"day":18113,"minute":510},"revised":{"day":18155,"minute":510},"final":{"day":18201,"minute":840}},{"first_day":18078,"last_day":18169,"first":{"day":18204,"minute":840},"revised":{"day":18246,"minute":1020},"final":{"day":18288,"minute":965}}],"values":[2522,2471,2514,2449,2404,2393]},"asked":0,"decision":{"day":18159,"minute":960},"gap":"overcaution","rank":"trainee","vendor_offset":0},"reason":{"aimed":1}},"pick":2471},{"case":{"number":3,"question":{"publisher":"Statistics Veldmark","metric":"housing","timeline":{"periods":[{"first_day":17897,"last_day":17927,"first":{"day":17945,"minute":965},"revised":{"day":17969,"minute":975},"final":{"day":17996,"minute":1020}},{"first_day":17928,"last_day":17955,"first":{"day":17970,"minute":510},"revised":{"day":17996,"minute":600},"final":{"day":18025,"minute":990}}],"values":[411,398,386,369,391,378]},"asked":0,"decision":{"day":17969,"minute":960},"gap":"after_close","rank":"trainee","vendor_offset":0},"reason":"mixed_in"},"pick":411},{"case":{"number":4,"question":{"publisher":"Calderune Office of Figures","metric":"growth","timeline":{"periods":[{"first_day":15156,"last_day":15247,"first":{"day":15275,"minute":600},"revised":{"day":15313,"minute":930},"final":{"day":15355,"minute":510}},{"first_day":15248,"last_day":15339,"first":{"day":15376,"minute":965},"revised":{"day":15419,"minute":600},"final":{"day":15464,"minute":600}}],"values":[34,32,27,29,28,30]},"asked":0,"decision":{"day":15313,"minute":960},"gap":"overcaution","rank":"trainee","vendor_offset":0},"reason":{"aimed":1}},"pick":32},{"case":{"number":5,"question":{"publisher":"Statistics Veldmark","metric":"hiring","timeline":{"periods":[{"first_day":16161,"last_day":16190,"first":{"day":16202,"minute":990},"revised":{"day":16226,"minute":965},"final":{"day":16258,"minute":840}},{"first_day":16191,"last_day":16221,"first":{"day":16240,"minute":990},"revised":{"day":16261,"minute":990},"final":{"day":16287,"minute":510}}],"values":[203,235,217,198,220,243]},"asked":0,"decision":{"day":16238,"minute":960},"gap":"final_revision","rank":"trainee","vendor_offset":0},"reason":"mixed_in"},"pick":235},{"case":{"number":6,"question":{"publisher":"Arrow Isles Census Bureau","metric":"hiring","timeline":{"periods":[{"first_day":18718,"last_day":18747,"first":{"day":18765,"minute":945},"revised":{"day":18792,"minute":1020},"final":{"day":18817,"minute":510}},{"first_day":18748,"last_day":18778,"first":{"day":18792,"minute":420},"revised":{"day":18814,"minute":1020},"final":{"day":18843,"minute":1020}},{"first_day":18779,"last_day":18808,"first":{"day":18822,"minute":510},"revised":{"day":18844,"minute":420},"final":{"day":18873,"minute":600}}],"values":[196,207,189,202,204,217,227,222,215]},"asked":0,"decision":{"day":18765,"minute":955},"gap":"overcaution","rank":"analyst","vendor_offset":0},"reason":{"aimed":1}},"pick":196},{"case":{"number":7,"question":{"publisher":"Arrow Isles Census Bureau","metric":"growth","timeline":{"periods":[{"first_day":19358,"last_day":19447,"first":{"day":19478,"minute":600},"revised":{"day":19520,"minute":510},"final":{"day":19562,"minute":990}},{"first_day":19448,"last_day":19538,"first":{"day":19572,"minute":510},"revised":{"day":19615,"minute":420},"final":{"day":19657,"minute":965}},{"first_day":19539,"last_day":19630,"first":{"day":19662,"minute":990},"revised":{"day":19706,"minute":1020},"final":{"day":19751,"minute":965}}],"values":[31,37,32,29,30,28,33,27,23]},"asked":1,"decision":{"day":19564,"minute":1080},"gap":"period_end","rank":"analyst","vendor_offset":0},"reason":"survey"}},{"case":{"number":8,"question":{"publisher":"Orrin & Vale","metric":"store_sales","timeline":{"periods":[{"first_day":19723,"last_day":19753,"first":{"day":19767,"minute":420},"revised":{"day":19790,"minute":990},"final":{"day":19818,"minute":600}},{"first_day":19754,"last_day":19782,"first":{"day":19797,"minute":840},"revised":{"day":19823,"minute":961},"final":{"day":19850,"minute":990}},{"first_day":19783,"last_day":19813,"first":{"day":19828,"minute":990},"revised":{"day":19856,"minute":990},"final":{"day":19887,"minute":600}}],"values":[24,23,19,18,17,20,21,12,14]},"asked":1,"decision":{"day":19823,"minute":960},"gap":"after_close","rank":"analyst","vendor_offset":0},"reason":"survey"},"pick":18},{"case":{"number":9,"question":{"publisher":"Arrow Isles Census Bureau","metric":"factories","timeline":{"periods":[{"first_day":19266,"last_day":19296,"first":{"day":19314,"minute":510},"revised":{"day":19340,"minute":600},"final":{"day":19366,"minute":965}},{"first_day":19297,"last_day":19326,"first":{"day":19339,"minute":965},"revised":{"day":19359,"minute":965},"final":{"day":19387,"minute":840}},{"first_day":19327,"last_day":19357,"first":{"day":19369,"minute":965},"revised":{"day":19391,"minute":990},"final":{"day":19422,"minute":1020}}],"values":[-7,-2,-1,6,8,5,7,9,11]},"asked":2,"decision":{"day":19395,"minute":1080},"gap":"final_revision","rank":"analyst","vendor_offset":0},"reason":"survey"},"pick":9},{"case":{"number":10,"question":{"publisher":"Bank of Tessary","metric":"factories","timeline":{"periods":[{"first_day":15065,"last_day":15094,"first":{"day":15111,"minute":840},"revised":{"day":15134,"minute":510},"final":{"day":15159,"minute":510}},{"first_day":15095,"last_day":15125,"first":{"day":15141,"minute":510},"revised":{"day":15168,"minute":1020},"final":{"day":15195,"minute":965}},{"first_day":15126,"last_day":15155,"first":{"day":15173,"minute":510},"revised":{"day":15197,"minute":840},"final":{"day":15223,"minute":965}}],"values":[-9,-3,-1,-8,-6,-7,-13,-18,-12]},"asked":0,"decision":{"day":15098,"minute":955},"gap":"period_end","rank":"senior","vendor_offset":-3},"reason":"survey"}},{"case":{"number":11,"question":{"publisher":"Corvid Cycle Works","metric":"store_sales","timeline":{"periods":[{"first_day":14610,"last_day":14640,"first":{"day":14652,"minute":840},"revised":{"day":14676,"minute":965},"final":{"day":14701,"minute":990}},{"first_day":14641,"last_day":14668,"first":{"day":14683,"minute":1020},"revised":{"day":14706,"minute":510},"final":{"day":14735,"minute":990}},{"first_day":14669,"last_day":14699,"first":{"day":14718,"minute":965},"revised":{"day":14746,"minute":510},"final":{"day":14775,"minute":965}}],"values":[29,22,28,31,25,30,23,32,35]},"asked":2,"decision":{"day":14747,"minute":960},"gap":"final_revision","rank":"senior","vendor_offset":-1},"reason":"survey"},"pick":32},{"case":{"number":12,"question":{"publisher":"Arrow Isles Census Bureau","metric":"growth","timeline":{"periods":[{"first_day":19723,"last_day":19813,"first":{"day":19849,"minute":600},"revised":{"day":19893,"minute":1020},"final":{"day":19937,"minute":420}},{"first_day":19814,"last_day":19904,"first":{"day":19934,"minute":1020},"revised":{"day":19975,"minute":510},"final":{"day":20017,"minute":840}},{"first_day":19905,"last_day":19996,"first":{"day":20026,"minute":990},"revised":{"day":20062,"minute":600},"final":{"day":20108,"minute":990}}],"values":[36,35,37,39,38,40,41,42,43]},"asked":2,"decision":{"day":20017,"minute":960},"gap":"period_end","rank":"senior","vendor_offset":-3},"reason":"survey"}},{"case":{"number":13,"question":{"publisher":"Bluequill Books","metric":"margin","timeline":{"periods":[{"first_day":18353,"last_day":18443,"first":{"day":18473,"minute":965},"revised":{"day":18509,"minute":990},"final":{"day":18554,"minute":420}},{"first_day":18444,"last_day":18535,"first":{"day":18569,"minute":1020},"revised":{"day":18610,"minute":840},"final":{"day":18659,"minute":990}},{"first_day":18536,"last_day":18627,"first":{"day":18659,"minute":600},"revised":{"day":18703,"minute":990},"final":{"day":18744,"minute":510}}],"values":[166,160,169,179,188,190,186,184,180]},"asked":0,"decision":{"day":18509,"minute":955},"gap":"after_close","rank":"senior","vendor_offset":5},"reason":"survey"},"pick":166},{"case":{"number":14,"question":{"publisher":"Bank of Tessary","metric":"hiring","timeline":{"periods":[{"first_day":16892,"last_day":16921,"first":{"day":16940,"minute":420},"revised":{"day":16962,"minute":1020},"final":{"day":16988,"minute":960}},{"first_day":16922,"last_day":16952,"first":{"day":16968,"minute":420},"revised":{"day":16990,"minute":510},"final":{"day":17022,"minute":510}},{"first_day":16953,"last_day":16982,"first":{"day":17000,"minute":965},"revised":{"day":17023,"minute":510},"final":{"day":17052,"minute":965}}],"values":[86,68,96,103,76,72,48,65,56]},"asked":0,"decision":{"day":16988,"minute":960},"gap":"after_close","rank":"senior","vendor_offset":-1},"reason":{"check":"same_minute"}},"pick":68},{"case":{"number":15,"question":{"publisher":"Arrow Isles Census Bureau","metric":"factories","timeline":{"periods":[{"first_day":17805,"last_day":17835,"first":{"day":17849,"minute":990},"revised":{"day":17875,"minute":965},"final":{"day":17904,"minute":1050}},{"first_day":17836,"last_day":17865,"first":{"day":17884,"minute":965},"revised":{"day":17910,"minute":965},"final":{"day":17941,"minute":965}},{"first_day":17866,"last_day":17896,"first":{"day":17914,"minute":420},"revised":{"day":17935,"minute":1020},"final":{"day":17967,"minute":600}}],"values":[-6,-9,-16,-15,-12,-7,-13,-14,-18]},"asked":0,"decision":{"day":17904,"minute":1080},"gap":"overcaution","rank":"senior","vendor_offset":0},"reason":{"check":"evening_release"}},"pick":-16}]}
