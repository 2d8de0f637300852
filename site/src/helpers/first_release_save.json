{"puppy":{"seed":2,"name":"Hazel","habit":"puddle","mishaps":[{"day":4,"prop":"sticker"},{"day":7,"prop":"sandwich"}],"inspection_days":[1,4,8]},"mind":{"levels":[100,82,54,100,100,10]},"day":9,"phase":{"searching":{"shift":1}},"layout":{"row":[{"contents":"fresh","props":[]},{"contents":"rotten","props":["puddle","sticker"]},{"contents":"fresh","props":["sandwich"]},{"contents":"fresh","props":[]},{"contents":"rotten","props":["puddle","tape"]},{"contents":"fresh","props":[]}]},"search":{"row":[{"contents":"fresh","props":["sandwich"]},{"contents":"rotten","props":["puddle"]},{"contents":"fresh","props":["tape","sticker"]},{"contents":"fresh","props":["puddle"]},{"contents":"speck","props":[]},{"contents":"fresh","props":[]}],"visits":[{"clues":{"smell":"absent","props":["sandwich"],"is_last":false},"wag":54,"sat":false,"is_moldy":false},{"clues":{"smell":"strong","props":["puddle"],"is_last":false},"wag":200,"sat":true,"is_moldy":true}]},"diary":[{"day":1,"occasion":"lesson","search":{"row":[{"contents":"fresh","props":[]},{"contents":"rotten","props":["puddle","sticker"]},{"contents":"fresh","props":["sandwich"]},{"contents":"fresh","props":[]},{"contents":"rotten","props":["puddle","tape"]},{"contents":"fresh","props":[]}],"visits":[{"clues":{"smell":"absent","props":[],"is_last":false},"wag":0,"sat":false,"is_moldy":false},{"clues":{"smell":"strong","props":["puddle","sticker"],"is_last":false},"wag":80,"sat":true,"is_moldy":true,"reward":"treat"},{"clues":{"smell":"absent","props":["sandwich"],"is_last":false},"wag":10,"sat":false,"is_moldy":false},{"clues":{"smell":"absent","props":[],"is_last":false},"wag":0,"sat":false,"is_moldy":false},{"clues":{"smell":"strong","props":["puddle","tape"],"is_last":false},"wag":96,"sat":true,"is_moldy":true,"reward":"treat"},{"clues":{"smell":"absent","props":[],"is_last":true},"wag":10,"sat":false,"is_moldy":false}]},"mind":{"levels":[26,18,10,76,18,10]}},{"day":1,"occasion":{"inspection":["puddle","tape"]},"search":{"row":[{"contents":"rotten","props":[]},{"contents":"fresh","props":["puddle"]},{"contents":"speck","props":[]},{"contents":"fresh","props":["puddle"]},{"contents":"fresh","props":[]},{"contents":"fresh","props":[]}],"visits":[{"clues":{"smell":"strong","props":[],"is_last":false},"wag":26,"sat":false,"is_moldy":true},{"clues":{"smell":"absent","props":["puddle"],"is_last":false},"wag":76,"sat":true,"is_moldy":false},{"clues":{"smell":"faint","props":[],"is_last":false},"wag":17,"sat":false,"is_moldy":true},{"clues":{"smell":"absent","props":["puddle"],"is_last":false},"wag":76,"sat":true,"is_moldy":false},{"clues":{"smell":"absent","props":[],"is_last":false},"wag":0,"sat":false,"is_moldy":false},{"clues":{"smell":"absent","props":[],"is_last":true},"wag":10,"sat":false,"is_moldy":false}]},"mind":{"levels":[26,18,10,76,18,10]}},{"day":2,"occasion":"lesson","search":{"row":[{"contents":"fresh","props":[]},{"contents":"rotten","props":["puddle","sticker"]},{"contents":"fresh","props":["sandwich"]},{"contents":"fresh","props":[]},{"contents":"rotten","props":["puddle","tape"]},{"contents":"fresh","props":[]}],"visits":[{"clues":{"smell":"absent","props":[],"is_last":false},"wag":0,"sat":false,"is_moldy":false},{"clues":{"smell":"strong","props":["puddle","sticker"],"is_last":false},"wag":120,"sat":true,"is_moldy":true,"reward":"treat"},{"clues":{"smell":"absent","props":["sandwich"],"is_last":false},"wag":10,"sat":false,"is_moldy":false},{"clues":{"smell":"absent","props":[],"is_last":false},"wag":0,"sat":false,"is_moldy":false},{"clues":{"smell":"strong","props":["puddle","tape"],"is_last":false},"wag":136,"sat":true,"is_moldy":true,"reward":"treat"},{"clues":{"smell":"absent","props":[],"is_last":true},"wag":10,"sat":false,"is_moldy":false}]},"mind":{"levels":[42,26,10,92,26,10]}},{"day":3,"occasion":"lesson","search":{"row":[{"contents":"fresh","props":[]},{"contents":"rotten","props":["puddle","sticker"]},{"contents":"fresh","props":["sandwich"]},{"contents":"fresh","props":[]},{"contents":"rotten","props":["puddle","tape"]},{"contents":"fresh","props":[]}],"visits":[{"clues":{"smell":"absent","props":[],"is_last":false},"wag":0,"sat":false,"is_moldy":false},{"clues":{"smell":"strong","props":["puddle","sticker"],"is_last":false},"wag":160,"sat":true,"is_moldy":true,"reward":"treat"},{"clues":{"smell":"absent","props":["sandwich"],"is_last":false},"wag":10,"sat":false,"is_moldy":false},{"clues":{"smell":"absent","props":[],"is_last":false},"wag":0,"sat":false,"is_moldy":false},{"clues":{"smell":"strong","props":["puddle","tape"],"is_last":false},"wag":176,"sat":true,"is_moldy":true,"reward":"treat"},{"clues":{"smell":"absent","props":[],"is_last":true},"wag":10,"sat":false,"is_moldy":false}]},"mind":{"levels":[58,34,10,100,34,10]}},{"day":4,"occasion":"lesson","search":{"row":[{"contents":"fresh","props":[]},{"contents":"rotten","props":["puddle","sticker"]},{"contents":"fresh","props":["sandwich"]},{"contents":"fresh","props":[]},{"contents":"rotten","props":["puddle","tape"]},{"contents":"fresh","props":[]}],"visits":[{"clues":{"smell":"absent","props":[],"is_last":false},"wag":0,"sat":false,"is_moldy":false},{"clues":{"smell":"strong","props":["puddle","sticker"],"is_last":false},"wag":248,"sat":true,"is_moldy":true,"reward":"treat"},{"clues":{"smell":"absent","props":["sandwich"],"is_last":false},"wag":10,"sat":false,"is_moldy":false},{"clues":{"smell":"absent","props":[],"is_last":false},"wag":0,"sat":false,"is_moldy":false},{"clues":{"smell":"strong","props":["puddle","tape"],"is_last":false},"wag":200,"sat":true,"is_moldy":true,"reward":"treat"},{"clues":{"smell":"absent","props":[],"is_last":true},"wag":10,"sat":false,"is_moldy":false}]},"mind":{"levels":[74,42,10,100,98,10]}},{"day":4,"occasion":{"inspection":["puddle","tape"]},"search":{"row":[{"contents":"fresh","props":[]},{"contents":"rotten","props":[]},{"contents":"fresh","props":["puddle"]},{"contents":"speck","props":[]},{"contents":"fresh","props":["puddle"]},{"contents":"fresh","props":[]}],"visits":[{"clues":{"smell":"absent","props":[],"is_last":false},"wag":0,"sat":false,"is_moldy":false},{"clues":{"smell":"strong","props":[],"is_last":false},"wag":74,"sat":true,"is_moldy":true},{"clues":{"smell":"absent","props":["puddle"],"is_last":false},"wag":100,"sat":true,"is_moldy":false},{"clues":{"smell":"faint","props":[],"is_last":false},"wag":49,"sat":false,"is_moldy":true},{"clues":{"smell":"absent","props":["puddle"],"is_last":false},"wag":100,"sat":true,"is_moldy":false},{"clues":{"smell":"absent","props":[],"is_last":true},"wag":10,"sat":false,"is_moldy":false}]},"mind":{"levels":[74,42,10,100,98,10]}},{"day":5,"occasion":"lesson","search":{"row":[{"contents":"fresh","props":[]},{"contents":"rotten","props":["puddle","sticker"]},{"contents":"fresh","props":["sandwich"]},{"contents":"fresh","props":[]},{"contents":"rotten","props":["puddle","tape"]},{"contents":"fresh","props":[]}],"visits":[{"clues":{"smell":"absent","props":[],"is_last":false},"wag":0,"sat":false,"is_moldy":false},{"clues":{"smell":"strong","props":["puddle","sticker"],"is_last":false},"wag":272,"sat":true,"is_moldy":true,"reward":"treat"},{"clues":{"smell":"absent","props":["sandwich"],"is_last":false},"wag":10,"sat":false,"is_moldy":false},{"clues":{"smell":"absent","props":[],"is_last":false},"wag":0,"sat":false,"is_moldy":false},{"clues":{"smell":"strong","props":["puddle","tape"],"is_last":false},"wag":224,"sat":true,"is_moldy":true,"reward":"treat"},{"clues":{"smell":"absent","props":[],"is_last":true},"wag":10,"sat":false,"is_moldy":false}]},"mind":{"levels":[90,50,10,100,100,10]}},{"day":6,"occasion":"lesson","search":{"row":[{"contents":"fresh","props":[]},{"contents":"rotten","props":["puddle","sticker"]},{"contents":"fresh","props":["sandwich"]},{"contents":"fresh","props":[]},{"contents":"rotten","props":["puddle","tape"]},{"contents":"fresh","props":[]}],"visits":[{"clues":{"smell":"absent","props":[],"is_last":false},"wag":0,"sat":false,"is_moldy":false},{"clues":{"smell":"strong","props":["puddle","sticker"],"is_last":false},"wag":290,"sat":true,"is_moldy":true,"reward":"treat"},{"clues":{"smell":"absent","props":["sandwich"],"is_last":false},"wag":10,"sat":false,"is_moldy":false},{"clues":{"smell":"absent","props":[],"is_last":false},"wag":0,"sat":false,"is_moldy":false},{"clues":{"smell":"strong","props":["puddle","tape"],"is_last":false},"wag":248,"sat":true,"is_moldy":true,"reward":"treat"},{"clues":{"smell":"absent","props":[],"is_last":true},"wag":10,"sat":false,"is_moldy":false}]},"mind":{"levels":[100,58,10,100,100,10]}},{"day":7,"occasion":"lesson","search":{"row":[{"contents":"fresh","props":[]},{"contents":"rotten","props":["puddle","sticker"]},{"contents":"fresh","props":["sandwich"]},{"contents":"fresh","props":[]},{"contents":"rotten","props":["puddle","tape"]},{"contents":"fresh","props":[]}],"visits":[{"clues":{"smell":"absent","props":[],"is_last":false},"wag":0,"sat":false,"is_moldy":false},{"clues":{"smell":"strong","props":["puddle","sticker"],"is_last":false},"wag":300,"sat":true,"is_moldy":true,"reward":"treat"},{"clues":{"smell":"absent","props":["sandwich"],"is_last":false},"wag":66,"sat":true,"is_moldy":false,"reward":"nothing"},{"clues":{"smell":"absent","props":[],"is_last":false},"wag":0,"sat":false,"is_moldy":false},{"clues":{"smell":"strong","props":["puddle","tape"],"is_last":false},"wag":258,"sat":true,"is_moldy":true,"reward":"treat"},{"clues":{"smell":"absent","props":[],"is_last":true},"wag":10,"sat":false,"is_moldy":false}]},"mind":{"levels":[100,66,54,100,100,10]}},{"day":8,"occasion":"lesson","search":{"row":[{"contents":"fresh","props":[]},{"contents":"rotten","props":["puddle","sticker"]},{"contents":"fresh","props":["sandwich"]},{"contents":"fresh","props":[]},{"contents":"rotten","props":["puddle","tape"]},{"contents":"fresh","props":[]}],"visits":[{"clues":{"smell":"absent","props":[],"is_last":false},"wag":0,"sat":false,"is_moldy":false},{"clues":{"smell":"strong","props":["puddle","sticker"],"is_last":false},"wag":300,"sat":true,"is_moldy":true,"reward":"treat"},{"clues":{"smell":"absent","props":["sandwich"],"is_last":false},"wag":54,"sat":false,"is_moldy":false},{"clues":{"smell":"absent","props":[],"is_last":false},"wag":0,"sat":false,"is_moldy":false},{"clues":{"smell":"strong","props":["puddle","tape"],"is_last":false},"wag":266,"sat":true,"is_moldy":true,"reward":"treat"},{"clues":{"smell":"absent","props":[],"is_last":true},"wag":10,"sat":false,"is_moldy":false}]},"mind":{"levels":[100,74,54,100,100,10]}},{"day":8,"occasion":{"inspection":["puddle","tape"]},"search":{"row":[{"contents":"rotten","props":[]},{"contents":"fresh","props":["puddle"]},{"contents":"speck","props":[]},{"contents":"fresh","props":["puddle"]},{"contents":"fresh","props":[]},{"contents":"fresh","props":[]}],"visits":[{"clues":{"smell":"strong","props":[],"is_last":false},"wag":100,"sat":true,"is_moldy":true},{"clues":{"smell":"absent","props":["puddle"],"is_last":false},"wag":100,"sat":true,"is_moldy":false},{"clues":{"smell":"faint","props":[],"is_last":false},"wag":66,"sat":true,"is_moldy":true},{"clues":{"smell":"absent","props":["puddle"],"is_last":false},"wag":100,"sat":true,"is_moldy":false},{"clues":{"smell":"absent","props":[],"is_last":false},"wag":0,"sat":false,"is_moldy":false},{"clues":{"smell":"absent","props":[],"is_last":true},"wag":10,"sat":false,"is_moldy":false}]},"mind":{"levels":[100,74,54,100,100,10]}},{"day":9,"occasion":"lesson","search":{"row":[{"contents":"fresh","props":[]},{"contents":"rotten","props":["puddle","sticker"]},{"contents":"fresh","props":["sandwich"]},{"contents":"fresh","props":[]},{"contents":"rotten","props":["puddle","tape"]},{"contents":"fresh","props":[]}],"visits":[{"clues":{"smell":"absent","props":[],"is_last":false},"wag":0,"sat":false,"is_moldy":false},{"clues":{"smell":"strong","props":["puddle","sticker"],"is_last":false},"wag":300,"sat":true,"is_moldy":true,"reward":"treat"},{"clues":{"smell":"absent","props":["sandwich"],"is_last":false},"wag":54,"sat":false,"is_moldy":false},{"clues":{"smell":"absent","props":[],"is_last":false},"wag":0,"sat":false,"is_moldy":false},{"clues":{"smell":"strong","props":["puddle","tape"],"is_last":false},"wag":274,"sat":true,"is_moldy":true,"reward":"treat"},{"clues":{"smell":"absent","props":[],"is_last":true},"wag":10,"sat":false,"is_moldy":false}]},"mind":{"levels":[100,82,54,100,100,10]}},{"day":9,"occasion":{"shift":0},"search":{"row":[{"contents":"fresh","props":["sandwich","puddle"]},{"contents":"fresh","props":["tape"]},{"contents":"fresh","props":[]},{"contents":"speck","props":["tape"]},{"contents":"rotten","props":[]},{"contents":"fresh","props":["sticker"]}],"visits":[{"clues":{"smell":"absent","props":["sandwich","puddle"],"is_last":false},"wag":154,"sat":true,"is_moldy":false},{"clues":{"smell":"absent","props":["tape"],"is_last":false},"wag":82,"sat":true,"is_moldy":false},{"clues":{"smell":"absent","props":[],"is_last":false},"wag":0,"sat":false,"is_moldy":false},{"clues":{"smell":"faint","props":["tape"],"is_last":false},"wag":148,"sat":true,"is_moldy":true},{"clues":{"smell":"strong","props":[],"is_last":false},"wag":100,"sat":true,"is_moldy":true},{"clues":{"smell":"absent","props":["sticker"],"is_last":true},"wag":110,"sat":true,"is_moldy":false}]},"mind":{"levels":[100,82,54,100,100,10]}}]}
