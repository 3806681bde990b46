{"seed":22,"album":{"family":{"people":[{"id":0,"profile":{"name":"Leopold","sex":"male","born":1855,"lifespan":85,"skin":8,"hair":"black","taste":0},"bones":{"nose":"hawk","jaw":"round","brows":"joined"},"origin":{"arrived":"founder"}},{"id":1,"profile":{"name":"Bertha","sex":"female","born":1862,"lifespan":87,"skin":58,"hair":"black","taste":35},"bones":{"nose":"button","jaw":"round","brows":"bushy"},"origin":{"arrived":{"partner_of":0}}},{"id":2,"profile":{"name":"Mabel","sex":"female","born":1887,"lifespan":86,"skin":38,"hair":"black","taste":62},"bones":{"nose":"hawk","jaw":"round","brows":"joined"},"origin":{"born":{"mother":1,"father":0,"nose":"father","jaw":"father","brows":"father"}}},{"id":3,"profile":{"name":"Rosa","sex":"female","born":1891,"lifespan":84,"skin":38,"hair":"black","taste":16},"bones":{"nose":"hawk","jaw":"round","brows":"joined"},"origin":{"born":{"mother":1,"father":0,"nose":"father","jaw":"mother","brows":"father"}}},{"id":4,"profile":{"name":"Mina","sex":"female","born":1897,"lifespan":81,"skin":38,"hair":"black","taste":186},"bones":{"nose":"button","jaw":"round","brows":"bushy"},"origin":{"born":{"mother":1,"father":0,"nose":"mother","jaw":"mother","brows":"mother"}}},{"id":5,"profile":{"name":"Felix","sex":"male","born":1888,"lifespan":86,"skin":53,"hair":"black","taste":157},"bones":{"nose":"hawk","jaw":"square","brows":"bushy"},"origin":{"arrived":{"partner_of":2}}},{"id":6,"profile":{"name":"Bea","sex":"female","born":1917,"lifespan":80,"skin":9,"hair":"fair","taste":131},"bones":{"nose":"button","jaw":"pointed","brows":"sloping"},"origin":{"arrived":{"adopted_by":[2,5]}}},{"id":7,"profile":{"name":"Julius","sex":"male","born":1893,"lifespan":79,"skin":23,"hair":"brown","taste":148},"bones":{"nose":"upturned","jaw":"round","brows":"winged"},"origin":{"arrived":{"partner_of":3}}},{"id":8,"profile":{"name":"Desmond","sex":"male","born":1924,"lifespan":84,"skin":50,"hair":"brown","taste":37},"bones":{"nose":"broad","jaw":"lantern","brows":"level"},"origin":{"arrived":{"adopted_by":[2,5]}}},{"id":9,"profile":{"name":"Ernest","sex":"male","born":1922,"lifespan":75,"skin":30,"hair":"black","taste":159},"bones":{"nose":"hawk","jaw":"round","brows":"winged"},"origin":{"born":{"mother":3,"father":7,"nose":"mother","jaw":"father","brows":"father"}}}]},"pages":[{"year":1890,"adults":[{"portrait":{"person":0,"age":35,"home":"house","expression":"grimace","lines":{"years":[0,0,0,20,0,0]}},"pursuit":"conducting"},{"portrait":{"person":1,"age":28,"home":"house","expression":"grin","lines":{"years":[13,0,0,0,0,0]}},"pursuit":"baking"}],"children":[{"person":2,"age":3,"home":"house","expression":"grin","lines":{"years":[3,0,0,0,0,0]}}]},{"year":1895,"adults":[{"portrait":{"person":0,"age":40,"home":"house","expression":"grimace","lines":{"years":[0,0,0,25,0,0]}},"pursuit":"conducting"},{"portrait":{"person":1,"age":33,"home":"house","expression":"grin","lines":{"years":[18,0,0,0,0,0]}},"pursuit":"baking"}],"children":[{"person":3,"age":4,"home":"house","expression":"grin","lines":{"years":[4,0,0,0,0,0]}},{"person":2,"age":8,"home":"house","expression":"grin","lines":{"years":[8,0,0,0,0,0]}}]},{"year":1900,"adults":[{"portrait":{"person":0,"age":45,"home":"house","expression":"grimace","lines":{"years":[0,0,0,30,0,0]}},"pursuit":"conducting"},{"portrait":{"person":1,"age":38,"home":"house","expression":"grin","lines":{"years":[23,0,0,0,0,0]}},"pursuit":"baking"}],"children":[{"person":4,"age":3,"home":"house","expression":"grin","lines":{"years":[3,0,0,0,0,0]}},{"person":2,"age":13,"home":"house","expression":"grin","lines":{"years":[13,0,0,0,0,0]}},{"person":3,"age":9,"home":"house","expression":"grin","lines":{"years":[9,0,0,0,0,0]}}]},{"year":1905,"adults":[{"portrait":{"person":0,"age":50,"home":"house","expression":"grimace","lines":{"years":[0,0,0,35,0,0]}},"pursuit":"conducting"},{"portrait":{"person":1,"age":43,"home":"house","expression":"wonder","lines":{"years":[23,0,0,0,0,5]}},"pursuit":"stars"}],"children":[{"person":2,"age":18,"home":"house","expression":"grin","lines":{"years":[15,0,0,0,0,0]}},{"person":3,"age":14,"home":"house","expression":"grin","lines":{"years":[14,0,0,0,0,0]}},{"person":4,"age":8,"home":"house","expression":"grimace","lines":{"years":[3,0,0,5,0,0]}}]},{"year":1910,"adults":[{"portrait":{"person":0,"age":55,"home":"house","expression":"grimace","lines":{"years":[0,0,0,40,0,0]}},"pursuit":"conducting"},{"portrait":{"person":1,"age":48,"home":"house","expression":"wonder","lines":{"years":[23,0,0,0,0,10]}},"pursuit":"stars"},{"portrait":{"person":2,"age":23,"home":"house","expression":"grin","lines":{"years":[20,0,0,0,0,0]}},"pursuit":"clowning"}],"children":[{"person":3,"age":19,"home":"house","expression":"grin","lines":{"years":[15,0,0,0,0,0]}},{"person":4,"age":13,"home":"house","expression":"wonder","lines":{"years":[3,0,0,5,0,5]}}]},{"year":1915,"adults":[{"portrait":{"person":0,"age":60,"home":"house","expression":"grimace","lines":{"years":[0,0,0,45,0,0]}},"pursuit":"conducting"},{"portrait":{"person":1,"age":53,"home":"house","expression":"wonder","lines":{"years":[23,0,0,0,0,15]}},"pursuit":"stars"},{"portrait":{"person":2,"age":28,"home":"flat","expression":"grin","lines":{"years":[25,0,0,0,0,0]}},"pursuit":"clowning"},{"portrait":{"person":5,"age":27,"home":"flat","expression":"smirk","lines":{"years":[0,12,0,0,0,0]}},"pursuit":"satire"},{"portrait":{"person":3,"age":24,"home":"house","expression":"grin","lines":{"years":[20,0,0,0,0,0]}},"pursuit":"baking"}],"children":[{"person":4,"age":18,"home":"house","expression":"wonder","lines":{"years":[3,0,0,5,0,7]}}]},{"year":1920,"adults":[{"portrait":{"person":0,"age":65,"home":"house","expression":"grimace","lines":{"years":[0,0,0,50,0,0]}},"pursuit":"conducting"},{"portrait":{"person":1,"age":58,"home":"house","expression":"wonder","lines":{"years":[23,0,0,0,0,20]}},"pursuit":"stars"},{"portrait":{"person":2,"age":33,"home":"flat","expression":"grin","lines":{"years":[30,0,0,0,0,0]}},"pursuit":"clowning"},{"portrait":{"person":5,"age":32,"home":"flat","expression":"smirk","lines":{"years":[0,17,0,0,0,0]}},"pursuit":"satire"},{"portrait":{"person":3,"age":29,"home":"cottage","expression":"grin","lines":{"years":[25,0,0,0,0,0]}},"pursuit":"baking"},{"portrait":{"person":7,"age":27,"home":"cottage","expression":"frown","lines":{"years":[0,0,12,0,0,0]}},"pursuit":"accounts"},{"portrait":{"person":4,"age":23,"home":"house","expression":"wonder","lines":{"years":[3,0,0,5,0,12]}},"pursuit":"orchids"}],"children":[{"person":6,"age":3,"home":"flat","expression":"smirk","lines":{"years":[0,3,0,0,0,0]}}]},{"year":1925,"adults":[{"portrait":{"person":0,"age":70,"home":"house","expression":"grimace","lines":{"years":[0,0,0,55,0,0]}},"pursuit":"ease"},{"portrait":{"person":1,"age":63,"home":"house","expression":"wonder","lines":{"years":[23,0,0,0,0,25]}},"pursuit":"stars"},{"portrait":{"person":2,"age":38,"home":"flat","expression":"grin","lines":{"years":[35,0,0,0,0,0]}},"pursuit":"clowning"},{"portrait":{"person":5,"age":37,"home":"flat","expression":"smirk","lines":{"years":[0,22,0,0,0,0]}},"pursuit":"satire"},{"portrait":{"person":3,"age":34,"home":"cottage","expression":"grin","lines":{"years":[30,0,0,0,0,0]}},"pursuit":"baking"},{"portrait":{"person":7,"age":32,"home":"cottage","expression":"frown","lines":{"years":[0,0,17,0,0,0]}},"pursuit":"accounts"},{"portrait":{"person":4,"age":28,"home":"house","expression":"wonder","lines":{"years":[3,0,0,5,0,17]},"goes_by":"​"},"pursuit":"orchids"}],"children":[{"person":8,"age":1,"home":"flat","expression":"smirk","lines":{"years":[0,1,0,0,0,0]}},{"person":9,"age":3,"home":"cottage","expression":"grin","lines":{"years":[3,0,0,0,0,0]}},{"person":6,"age":8,"home":"flat","expression":"smirk","lines":{"years":[0,8,0,0,0,0]},"goes_by":"Rosa​"}]}]},"plan":{"choices":[{"person":0,"home":"house","pursuit":"ease"},{"person":1,"home":"house","pursuit":"stars"},{"person":2,"home":"flat","pursuit":"clowning"},{"person":5,"home":"flat","pursuit":"satire","goes_by":"ㅤ"},{"person":3,"home":"cottage","pursuit":"baking"},{"person":7,"home":"cottage","pursuit":"accounts"},{"person":4,"home":"house","pursuit":"orchids","goes_by":"​"},{"person":6,"home":"flat","pursuit":"ease","goes_by":"Rosa​"},{"person":9,"home":"cottage","pursuit":"ease"},{"person":8,"home":"flat","pursuit":"ease"}]},"found":[]}
