{"profile":{"tallies":[{"seen":3,"passed":3,"run":3,"slips":0,"open_slips":0,"last_slip":0},{"seen":4,"passed":3,"run":3,"slips":1,"open_slips":0,"last_slip":1},{"seen":4,"passed":4,"run":4,"slips":0,"open_slips":0,"last_slip":0},{"seen":3,"passed":3,"run":3,"slips":0,"open_slips":0,"last_slip":0}],"marks":["passed","passed","passed","passed"],"answered":14,"right":13,"just_passed":"after_close"},"case":{"number":15,"question":{"publisher":"Orrin & Vale","metric":"revenue","timeline":{"periods":[{"first_day":17897,"last_day":17986,"first":{"day":18011,"minute":420},"revised":{"day":18046,"minute":960},"final":{"day":18093,"minute":510}},{"first_day":17987,"last_day":18077,"first":{"day":18109,"minute":510},"revised":{"day":18149,"minute":990},"final":{"day":18193,"minute":600}},{"first_day":18078,"last_day":18169,"first":{"day":18205,"minute":420},"revised":{"day":18242,"minute":990},"final":{"day":18289,"minute":840}}],"values":[3615,3564,3580,3647,3702,3665,3729,3775,3751]},"asked":0,"decision":{"day":18046,"minute":960},"gap":"after_close","rank":"senior","vendor_offset":0},"reason":"survey"},"attempts":[{"case":{"number":1,"question":{"publisher":"Orrin & Vale","metric":"revenue","timeline":{"periods":[{"first_day":17897,"last_day":17986,"first":{"day":18011,"minute":420},"revised":{"day":18046,"minute":960},"final":{"day":18093,"minute":510}},{"first_day":17987,"last_day":18077,"first":{"day":18109,"minute":510},"revised":{"day":18149,"minute":990},"final":{"day":18193,"minute":600}},{"first_day":18078,"last_day":18169,"first":{"day":18205,"minute":420},"revised":{"day":18242,"minute":990},"final":{"day":18289,"minute":840}}],"values":[3615,3564,3580,3647,3702,3665,3729,3775,3751]},"asked":1,"decision":{"day":18142,"minute":570},"gap":"final_revision","rank":"analyst","vendor_offset":0},"reason":"survey"},"pick":3665},{"case":{"number":2,"question":{"publisher":"Statistics Veldmark","metric":"hiring","timeline":{"periods":[{"first_day":17348,"last_day":17378,"first":{"day":17393,"minute":965},"revised":{"day":17414,"minute":420},"final":{"day":17441,"minute":1020}},{"first_day":17379,"last_day":17409,"first":{"day":17427,"minute":1020},"revised":{"day":17455,"minute":1020},"final":{"day":17485,"minute":965}}],"values":[156,174,161,153,183,148]},"asked":1,"decision":{"day":17441,"minute":570},"gap":"final_revision","rank":"trainee","vendor_offset":0},"reason":{"aimed":1}},"pick":153},{"case":{"number":3,"question":{"publisher":"Bank of Tessary","metric":"hiring","timeline":{"periods":[{"first_day":17897,"last_day":17927,"first":{"day":17945,"minute":600},"revised":{"day":17968,"minute":510},"final":{"day":17998,"minute":1020}},{"first_day":17928,"last_day":17955,"first":{"day":17968,"minute":1020},"revised":{"day":17994,"minute":965},"final":{"day":18024,"minute":965}}],"values":[217,239,220,252,273,266]},"asked":0,"decision":{"day":17931,"minute":570},"gap":"period_end","rank":"trainee","vendor_offset":0},"reason":"mixed_in"}},{"case":{"number":4,"question":{"publisher":"Pellam Grocers","metric":"margin","timeline":{"periods":[{"first_day":19448,"last_day":19538,"first":{"day":19576,"minute":510},"revised":{"day":19618,"minute":840},"final":{"day":19664,"minute":420}},{"first_day":19539,"last_day":19630,"first":{"day":19661,"minute":420},"revised":{"day":19705,"minute":840},"final":{"day":19751,"minute":990}}],"values":[122,123,129,124,136,137]},"asked":0,"decision":{"day":19583,"minute":960},"gap":"final_revision","rank":"trainee","vendor_offset":0},"reason":{"aimed":1}},"pick":122},{"case":{"number":5,"question":{"publisher":"Bluequill Books","metric":"margin","timeline":{"periods":[{"first_day":17713,"last_day":17804,"first":{"day":17840,"minute":840},"revised":{"day":17883,"minute":840},"final":{"day":17931,"minute":600}},{"first_day":17805,"last_day":17896,"first":{"day":17927,"minute":1020},"revised":{"day":17966,"minute":600},"final":{"day":18012,"minute":990}}],"values":[154,155,163,160,167,158]},"asked":1,"decision":{"day":18012,"minute":1080},"gap":"overcaution","rank":"trainee","vendor_offset":0},"reason":"mixed_in"},"pick":158},{"case":{"number":6,"question":{"publisher":"Calderune Office of Figures","metric":"factories","timeline":{"periods":[{"first_day":19997,"last_day":20027,"first":{"day":20040,"minute":510},"revised":{"day":20060,"minute":420},"final":{"day":20091,"minute":1020}},{"first_day":20028,"last_day":20057,"first":{"day":20077,"minute":510},"revised":{"day":20101,"minute":990},"final":{"day":20131,"minute":1020}},{"first_day":20058,"last_day":20088,"first":{"day":20101,"minute":1020},"revised":{"day":20122,"minute":965},"final":{"day":20147,"minute":1020}}],"values":[26,25,20,13,12,15,21,19,14]},"asked":0,"decision":{"day":20042,"minute":1080},"gap":"final_revision","rank":"analyst","vendor_offset":0},"reason":{"aimed":1}},"pick":26},{"case":{"number":7,"question":{"publisher":"Statistics Veldmark","metric":"hiring","timeline":{"periods":[{"first_day":15979,"last_day":16009,"first":{"day":16029,"minute":1020},"revised":{"day":16056,"minute":420},"final":{"day":16080,"minute":600}},{"first_day":16010,"last_day":16039,"first":{"day":16052,"minute":840},"revised":{"day":16078,"minute":1020},"final":{"day":16111,"minute":961}},{"first_day":16040,"last_day":16070,"first":{"day":16087,"minute":510},"revised":{"day":16111,"minute":510},"final":{"day":16136,"minute":510}}],"values":[50,29,12,17,52,37,62,97,105]},"asked":1,"decision":{"day":16111,"minute":960},"gap":"after_close","rank":"analyst","vendor_offset":0},"reason":"survey"},"pick":52},{"case":{"number":8,"question":{"publisher":"Arrow Isles Census Bureau","metric":"factories","timeline":{"periods":[{"first_day":17713,"last_day":17743,"first":{"day":17763,"minute":600},"revised":{"day":17784,"minute":840},"final":{"day":17813,"minute":845}},{"first_day":17744,"last_day":17774,"first":{"day":17793,"minute":1020},"revised":{"day":17819,"minute":510},"final":{"day":17849,"minute":1020}},{"first_day":17775,"last_day":17804,"first":{"day":17826,"minute":600},"revised":{"day":17851,"minute":510},"final":{"day":17879,"minute":510}}],"values":[3,8,7,11,17,19,20,15,14]},"asked":0,"decision":{"day":17813,"minute":960},"gap":"overcaution","rank":"analyst","vendor_offset":0},"reason":"survey"},"pick":7},{"case":{"number":9,"question":{"publisher":"Marlowe Pike Hardware","metric":"earnings","timeline":{"periods":[{"first_day":15706,"last_day":15795,"first":{"day":15831,"minute":1020},"revised":{"day":15873,"minute":965},"final":{"day":15917,"minute":510}},{"first_day":15796,"last_day":15886,"first":{"day":15918,"minute":961},"revised":{"day":15964,"minute":510},"final":{"day":16010,"minute":1020}},{"first_day":15887,"last_day":15978,"first":{"day":16014,"minute":420},"revised":{"day":16055,"minute":1020},"final":{"day":16104,"minute":990}}],"values":[139,141,146,145,132,136,133,137,134]},"asked":1,"decision":{"day":15918,"minute":955},"gap":"after_close","rank":"analyst","vendor_offset":0},"reason":"survey"}},{"case":{"number":10,"question":{"publisher":"Calderune Office of Figures","metric":"housing","timeline":{"periods":[{"first_day":16436,"last_day":16466,"first":{"day":16478,"minute":600},"revised":{"day":16500,"minute":990},"final":{"day":16525,"minute":990}},{"first_day":16467,"last_day":16494,"first":{"day":16511,"minute":990},"revised":{"day":16532,"minute":510},"final":{"day":16560,"minute":1020}},{"first_day":16495,"last_day":16525,"first":{"day":16541,"minute":990},"revised":{"day":16569,"minute":990},"final":{"day":16596,"minute":1020}}],"values":[354,332,324,331,353,364,355,358,345]},"asked":2,"decision":{"day":16531,"minute":960},"gap":"period_end","rank":"senior","vendor_offset":-3},"reason":"survey"}},{"case":{"number":11,"question":{"publisher":"Orrin & Vale","metric":"revenue","timeline":{"periods":[{"first_day":14610,"last_day":14699,"first":{"day":14732,"minute":420},"revised":{"day":14770,"minute":840},"final":{"day":14818,"minute":965}},{"first_day":14700,"last_day":14790,"first":{"day":14820,"minute":1050},"revised":{"day":14859,"minute":990},"final":{"day":14900,"minute":600}},{"first_day":14791,"last_day":14882,"first":{"day":14917,"minute":420},"revised":{"day":14953,"minute":510},"final":{"day":15001,"minute":510}}],"values":[2910,2972,3020,2959,2946,2964,2990,3036,3000]},"asked":1,"decision":{"day":14820,"minute":1080},"gap":"overcaution","rank":"senior","vendor_offset":-3},"reason":"survey"},"pick":2959},{"case":{"number":12,"question":{"publisher":"Orrin & Vale","metric":"margin","timeline":{"periods":[{"first_day":18901,"last_day":18992,"first":{"day":19030,"minute":600},"revised":{"day":19068,"minute":990},"final":{"day":19115,"minute":840}},{"first_day":18993,"last_day":19082,"first":{"day":19116,"minute":1020},"revised":{"day":19153,"minute":990},"final":{"day":19193,"minute":965}},{"first_day":19083,"last_day":19173,"first":{"day":19205,"minute":990},"revised":{"day":19242,"minute":420},"final":{"day":19284,"minute":965}}],"values":[199,208,198,209,215,214,204,206,218]},"asked":2,"decision":{"day":19187,"minute":570},"gap":"period_end","rank":"senior","vendor_offset":-3},"reason":"survey"}},{"case":{"number":13,"question":{"publisher":"Bluequill Books","metric":"revenue","timeline":{"periods":[{"first_day":18901,"last_day":18992,"first":{"day":19020,"minute":965},"revised":{"day":19059,"minute":420},"final":{"day":19104,"minute":965}},{"first_day":18993,"last_day":19082,"first":{"day":19114,"minute":840},"revised":{"day":19156,"minute":990},"final":{"day":19198,"minute":510}},{"first_day":19083,"last_day":19173,"first":{"day":19206,"minute":990},"revised":{"day":19249,"minute":510},"final":{"day":19290,"minute":1020}}],"values":[7887,7845,7841,7781,7819,7763,7764,7793,7741]},"asked":2,"decision":{"day":19290,"minute":960},"gap":"after_close","rank":"senior","vendor_offset":-1},"reason":"survey"},"pick":7793},{"case":{"number":14,"question":{"publisher":"Calderune Office of Figures","metric":"hiring","timeline":{"periods":[{"first_day":17532,"last_day":17562,"first":{"day":17581,"minute":420},"revised":{"day":17602,"minute":990},"final":{"day":17630,"minute":1020}},{"first_day":17563,"last_day":17590,"first":{"day":17609,"minute":840},"revised":{"day":17637,"minute":420},"final":{"day":17665,"minute":420}},{"first_day":17591,"last_day":17621,"first":{"day":17641,"minute":960},"revised":{"day":17668,"minute":420},"final":{"day":17700,"minute":990}}],"values":[55,83,115,144,171,178,177,172,145]},"asked":2,"decision":{"day":17641,"minute":960},"gap":"after_close","rank":"senior","vendor_offset":-3},"reason":{"check":"vendor_clock"}}}],"audits":{"draft":{"audit":{"number":2,"sheet":{"publisher":"Orrin & Vale","metric":"revenue","timeline":{"periods":[{"first_day":17897,"last_day":17986,"first":{"day":18011,"minute":420},"revised":{"day":18046,"minute":960},"final":{"day":18093,"minute":510}},{"first_day":17987,"last_day":18077,"first":{"day":18109,"minute":510},"revised":{"day":18149,"minute":990},"final":{"day":18193,"minute":600}},{"first_day":18078,"last_day":18169,"first":{"day":18205,"minute":420},"revised":{"day":18242,"minute":990},"final":{"day":18289,"minute":840}}],"values":[3615,3564,3580,3647,3702,3665,3729,3775,3751]},"vendor_offset":5,"rows":[{"asked":0,"decision":{"day":18016,"minute":570},"gap":"final_revision"},{"asked":0,"decision":{"day":18046,"minute":960},"gap":"after_close"},{"asked":1,"decision":{"day":18099,"minute":570},"gap":"period_end"},{"asked":1,"decision":{"day":18149,"minute":1080},"gap":"overcaution"},{"asked":2,"decision":{"day":18205,"minute":570},"gap":"overcaution"},{"asked":2,"decision":{"day":18242,"minute":955},"gap":"after_close"}]},"method":"after_close"},"choices":[null,{"replace":3615},null,null,null,null]},"reports":[{"audit":{"number":1,"sheet":{"publisher":"Orrin & Vale","metric":"revenue","timeline":{"periods":[{"first_day":17897,"last_day":17986,"first":{"day":18011,"minute":420},"revised":{"day":18046,"minute":960},"final":{"day":18093,"minute":510}},{"first_day":17987,"last_day":18077,"first":{"day":18109,"minute":510},"revised":{"day":18149,"minute":990},"final":{"day":18193,"minute":600}},{"first_day":18078,"last_day":18169,"first":{"day":18205,"minute":420},"revised":{"day":18242,"minute":990},"final":{"day":18289,"minute":840}}],"values":[3958,3957,4002,3943,3976,3910,3848,3895,3834]},"vendor_offset":5,"rows":[{"asked":0,"decision":{"day":18016,"minute":570},"gap":"final_revision"},{"asked":0,"decision":{"day":18046,"minute":960},"gap":"after_close"},{"asked":1,"decision":{"day":18099,"minute":570},"gap":"period_end"},{"asked":1,"decision":{"day":18149,"minute":1080},"gap":"overcaution"},{"asked":2,"decision":{"day":18205,"minute":570},"gap":"overcaution"},{"asked":2,"decision":{"day":18242,"minute":955},"gap":"after_close"}]},"method":"after_close"},"choices":["keep",{"replace":3958},"keep","keep","keep",{"replace":3848}],"named":"after_close"}],"handed_in":1,"passed":1}}
