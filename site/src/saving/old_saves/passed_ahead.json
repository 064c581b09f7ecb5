{"profile":{"tallies":[{"seen":3,"passed":3,"run":3,"slips":0,"open_slips":0,"last_slip":0},{"seen":3,"passed":3,"run":3,"slips":0,"open_slips":0,"last_slip":0},{"seen":4,"passed":4,"run":4,"slips":0,"open_slips":0,"last_slip":0},{"seen":4,"passed":4,"run":4,"slips":0,"open_slips":0,"last_slip":0}],"marks":["passed","passed","passed","passed"],"answered":14,"right":14,"just_passed":"overcaution"},"case":{"number":14,"question":{"publisher":"Pellam Grocers","metric":"earnings","timeline":{"periods":[{"first_day":14975,"last_day":15064,"first":{"day":15093,"minute":965},"revised":{"day":15138,"minute":510},"final":{"day":15181,"minute":965}},{"first_day":15065,"last_day":15155,"first":{"day":15189,"minute":510},"revised":{"day":15233,"minute":1020},"final":{"day":15275,"minute":420}},{"first_day":15156,"last_day":15247,"first":{"day":15278,"minute":420},"revised":{"day":15320,"minute":420},"final":{"day":15366,"minute":1020}}],"values":[308,307,297,293,303,299,292,279,265]},"asked":0,"decision":{"day":15181,"minute":1080},"gap":"overcaution","rank":"senior","vendor_offset":-1},"reason":{"check":"evening_release"}},"attempts":[{"case":{"number":1,"question":{"publisher":"Calderune Office of Figures","metric":"hiring","timeline":{"periods":[{"first_day":18170,"last_day":18200,"first":{"day":18220,"minute":600},"revised":{"day":18246,"minute":510},"final":{"day":18276,"minute":840}},{"first_day":18201,"last_day":18230,"first":{"day":18248,"minute":1020},"revised":{"day":18275,"minute":975},"final":{"day":18306,"minute":510}}],"values":[225,222,238,267,247,242]},"asked":1,"decision":{"day":18275,"minute":960},"gap":"after_close","rank":"trainee","vendor_offset":0},"reason":"survey"},"pick":267},{"case":{"number":2,"question":{"publisher":"Orrin & Vale","metric":"earnings","timeline":{"periods":[{"first_day":18809,"last_day":18900,"first":{"day":18932,"minute":990},"revised":{"day":18968,"minute":1020},"final":{"day":19011,"minute":1020}},{"first_day":18901,"last_day":18992,"first":{"day":19023,"minute":600},"revised":{"day":19065,"minute":965},"final":{"day":19114,"minute":510}}],"values":[126,129,141,150,151,155]},"asked":1,"decision":{"day":19013,"minute":960},"gap":"period_end","rank":"trainee","vendor_offset":0},"reason":"survey"}},{"case":{"number":3,"question":{"publisher":"Pellam Grocers","metric":"revenue","timeline":{"periods":[{"first_day":17167,"last_day":17256,"first":{"day":17287,"minute":965},"revised":{"day":17325,"minute":840},"final":{"day":17371,"minute":1020}},{"first_day":17257,"last_day":17347,"first":{"day":17381,"minute":965},"revised":{"day":17422,"minute":965},"final":{"day":17469,"minute":965}}],"values":[6280,6300,6230,6240,6290,6220]},"asked":1,"decision":{"day":17399,"minute":1080},"gap":"final_revision","rank":"trainee","vendor_offset":0},"reason":"survey"},"pick":6240},{"case":{"number":4,"question":{"publisher":"Pellam Grocers","metric":"margin","timeline":{"periods":[{"first_day":17713,"last_day":17804,"first":{"day":17837,"minute":510},"revised":{"day":17875,"minute":965},"final":{"day":17917,"minute":510}},{"first_day":17805,"last_day":17896,"first":{"day":17926,"minute":510},"revised":{"day":17963,"minute":510},"final":{"day":18011,"minute":510}}],"values":[86,82,88,95,107,117]},"asked":0,"decision":{"day":17840,"minute":570},"gap":"overcaution","rank":"trainee","vendor_offset":0},"reason":"survey"},"pick":86},{"case":{"number":5,"question":{"publisher":"Harrowgate Outfitters","metric":"earnings","timeline":{"periods":[{"first_day":16617,"last_day":16708,"first":{"day":16744,"minute":1020},"revised":{"day":16786,"minute":975},"final":{"day":16833,"minute":990}},{"first_day":16709,"last_day":16800,"first":{"day":16833,"minute":965},"revised":{"day":16871,"minute":990},"final":{"day":16913,"minute":965}},{"first_day":16801,"last_day":16891,"first":{"day":16926,"minute":965},"revised":{"day":16969,"minute":965},"final":{"day":17015,"minute":420}}],"values":[188,200,196,205,219,230,229,243,253]},"asked":0,"decision":{"day":16786,"minute":955},"gap":"after_close","rank":"analyst","vendor_offset":0},"reason":"survey"},"pick":188},{"case":{"number":6,"question":{"publisher":"Statistics Veldmark","metric":"hiring","timeline":{"periods":[{"first_day":15796,"last_day":15825,"first":{"day":15845,"minute":990},"revised":{"day":15870,"minute":840},"final":{"day":15901,"minute":510}},{"first_day":15826,"last_day":15856,"first":{"day":15876,"minute":990},"revised":{"day":15902,"minute":1020},"final":{"day":15926,"minute":510}},{"first_day":15857,"last_day":15886,"first":{"day":15898,"minute":990},"revised":{"day":15923,"minute":990},"final":{"day":15950,"minute":600}}],"values":[274,252,267,292,284,301,269,235,231]},"asked":0,"decision":{"day":15880,"minute":1080},"gap":"final_revision","rank":"analyst","vendor_offset":0},"reason":"survey"},"pick":252},{"case":{"number":7,"question":{"publisher":"Statistics Veldmark","metric":"growth","timeline":{"periods":[{"first_day":17987,"last_day":18077,"first":{"day":18113,"minute":600},"revised":{"day":18155,"minute":1020},"final":{"day":18197,"minute":990}},{"first_day":18078,"last_day":18169,"first":{"day":18204,"minute":965},"revised":{"day":18241,"minute":990},"final":{"day":18285,"minute":1020}},{"first_day":18170,"last_day":18261,"first":{"day":18297,"minute":510},"revised":{"day":18337,"minute":990},"final":{"day":18381,"minute":420}}],"values":[1,-1,-4,0,-2,2,5,4,6]},"asked":2,"decision":{"day":18267,"minute":960},"gap":"period_end","rank":"analyst","vendor_offset":0},"reason":"survey"}},{"case":{"number":8,"question":{"publisher":"Calderune Office of Figures","metric":"hiring","timeline":{"periods":[{"first_day":19266,"last_day":19296,"first":{"day":19314,"minute":420},"revised":{"day":19342,"minute":600},"final":{"day":19369,"minute":420}},{"first_day":19297,"last_day":19326,"first":{"day":19345,"minute":600},"revised":{"day":19370,"minute":1020},"final":{"day":19401,"minute":510}},{"first_day":19327,"last_day":19357,"first":{"day":19373,"minute":420},"revised":{"day":19394,"minute":870},"final":{"day":19422,"minute":1020}}],"values":[92,115,107,109,81,105,106,110,137]},"asked":2,"decision":{"day":19394,"minute":960},"gap":"overcaution","rank":"analyst","vendor_offset":0},"reason":"survey"},"pick":110},{"case":{"number":9,"question":{"publisher":"Orrin & Vale","metric":"store_sales","timeline":{"periods":[{"first_day":19539,"last_day":19569,"first":{"day":19586,"minute":965},"revised":{"day":19613,"minute":975},"final":{"day":19646,"minute":840}},{"first_day":19570,"last_day":19600,"first":{"day":19612,"minute":600},"revised":{"day":19640,"minute":600},"final":{"day":19667,"minute":840}},{"first_day":19601,"last_day":19630,"first":{"day":19647,"minute":510},"revised":{"day":19675,"minute":965},"final":{"day":19704,"minute":840}}],"values":[22,23,27,20,12,13,9,16,10]},"asked":0,"decision":{"day":19613,"minute":960},"gap":"after_close","rank":"senior","vendor_offset":5},"reason":"survey"},"pick":22},{"case":{"number":10,"question":{"publisher":"Marlowe Pike Hardware","metric":"store_sales","timeline":{"periods":[{"first_day":15522,"last_day":15552,"first":{"day":15572,"minute":840},"revised":{"day":15593,"minute":950},"final":{"day":15622,"minute":840}},{"first_day":15553,"last_day":15583,"first":{"day":15600,"minute":1020},"revised":{"day":15621,"minute":510},"final":{"day":15645,"minute":965}},{"first_day":15584,"last_day":15613,"first":{"day":15628,"minute":510},"revised":{"day":15650,"minute":600},"final":{"day":15677,"minute":600}}],"values":[34,42,50,51,52,55,62,68,65]},"asked":0,"decision":{"day":15593,"minute":960},"gap":"overcaution","rank":"senior","vendor_offset":5},"reason":"survey"},"pick":42},{"case":{"number":11,"question":{"publisher":"Statistics Veldmark","metric":"hiring","timeline":{"periods":[{"first_day":19083,"last_day":19112,"first":{"day":19128,"minute":420},"revised":{"day":19150,"minute":1020},"final":{"day":19177,"minute":510}},{"first_day":19113,"last_day":19143,"first":{"day":19163,"minute":510},"revised":{"day":19187,"minute":600},"final":{"day":19214,"minute":840}},{"first_day":19144,"last_day":19173,"first":{"day":19188,"minute":510},"revised":{"day":19212,"minute":600},"final":{"day":19240,"minute":600}}],"values":[56,42,24,-9,15,40,37,43,8]},"asked":2,"decision":{"day":19184,"minute":960},"gap":"period_end","rank":"senior","vendor_offset":-3},"reason":"survey"}},{"case":{"number":12,"question":{"publisher":"Statistics Veldmark","metric":"growth","timeline":{"periods":[{"first_day":19083,"last_day":19173,"first":{"day":19205,"minute":420},"revised":{"day":19243,"minute":600},"final":{"day":19289,"minute":510}},{"first_day":19174,"last_day":19265,"first":{"day":19300,"minute":990},"revised":{"day":19340,"minute":990},"final":{"day":19387,"minute":420}},{"first_day":19266,"last_day":19357,"first":{"day":19388,"minute":840},"revised":{"day":19429,"minute":965},"final":{"day":19475,"minute":510}}],"values":[-5,-9,-3,-6,0,4,2,3,9]},"asked":0,"decision":{"day":19229,"minute":955},"gap":"final_revision","rank":"senior","vendor_offset":5},"reason":"survey"},"pick":-5},{"case":{"number":13,"question":{"publisher":"Bank of Tessary","metric":"factories","timeline":{"periods":[{"first_day":18078,"last_day":18108,"first":{"day":18122,"minute":960},"revised":{"day":18148,"minute":600},"final":{"day":18179,"minute":990}},{"first_day":18109,"last_day":18139,"first":{"day":18158,"minute":510},"revised":{"day":18178,"minute":420},"final":{"day":18207,"minute":420}},{"first_day":18140,"last_day":18169,"first":{"day":18183,"minute":965},"revised":{"day":18204,"minute":510},"final":{"day":18229,"minute":840}}],"values":[-7,-3,-6,-12,-18,-23,-26,-27,-32]},"asked":0,"decision":{"day":18122,"minute":960},"gap":"after_close","rank":"senior","vendor_offset":5},"reason":{"check":"same_minute"}}},{"case":{"number":14,"question":{"publisher":"Pellam Grocers","metric":"earnings","timeline":{"periods":[{"first_day":14975,"last_day":15064,"first":{"day":15093,"minute":965},"revised":{"day":15138,"minute":510},"final":{"day":15181,"minute":965}},{"first_day":15065,"last_day":15155,"first":{"day":15189,"minute":510},"revised":{"day":15233,"minute":1020},"final":{"day":15275,"minute":420}},{"first_day":15156,"last_day":15247,"first":{"day":15278,"minute":420},"revised":{"day":15320,"minute":420},"final":{"day":15366,"minute":1020}}],"values":[308,307,297,293,303,299,292,279,265]},"asked":0,"decision":{"day":15181,"minute":1080},"gap":"overcaution","rank":"senior","vendor_offset":-1},"reason":{"check":"evening_release"}},"pick":297}],"audits":{"reports":[],"handed_in":0,"passed":0}}
