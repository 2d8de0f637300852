{"puppy":{"seed":0,"name":"Mabel","habit":"tape","mishaps":[{"day":4,"prop":"sandwich"},{"day":7,"prop":"sticker"}],"inspection_days":[1,4,7]},"mind":{"levels":[26,52,18,10,18,10]},"day":2,"phase":{"reviewing":"lesson"},"layout":{"row":[{"contents":"fresh","props":["tape"]},{"contents":"fresh","props":["tape"]},{"contents":"sealed","props":["tape"]},{"contents":"speck","props":["sandwich"]},{"contents":"rotten","props":[]},{"contents":"fresh","props":[]}]},"search":{"row":[{"contents":"fresh","props":["tape"]},{"contents":"fresh","props":["tape"]},{"contents":"sealed","props":["tape"]},{"contents":"speck","props":["sandwich"]},{"contents":"rotten","props":[]},{"contents":"fresh","props":[]}],"visits":[{"clues":{"smell":"absent","props":["tape"],"is_last":false},"wag":76,"sat":true,"is_moldy":false,"reward":"nothing"},{"clues":{"smell":"absent","props":["tape"],"is_last":false},"wag":64,"sat":true,"is_moldy":false,"reward":"nothing"},{"clues":{"smell":"absent","props":["tape"],"is_last":false},"wag":52,"sat":false,"is_moldy":true},{"clues":{"smell":"faint","props":["sandwich"],"is_last":false},"wag":35,"sat":false,"is_moldy":true},{"clues":{"smell":"strong","props":[],"is_last":false},"wag":26,"sat":false,"is_moldy":true},{"clues":{"smell":"absent","props":[],"is_last":true},"wag":10,"sat":false,"is_moldy":false}]},"diary":[{"day":1,"occasion":"lesson","search":{"row":[{"contents":"fresh","props":[]},{"contents":"rotten","props":["tape","sandwich"]},{"contents":"fresh","props":["puddle"]},{"contents":"fresh","props":[]},{"contents":"rotten","props":["tape","sticker"]},{"contents":"fresh","props":[]}],"visits":[{"clues":{"smell":"absent","props":[],"is_last":false},"wag":0,"sat":false,"is_moldy":false},{"clues":{"smell":"strong","props":["tape","sandwich"],"is_last":false},"wag":80,"sat":true,"is_moldy":true,"reward":"treat"},{"clues":{"smell":"absent","props":["puddle"],"is_last":false},"wag":10,"sat":false,"is_moldy":false},{"clues":{"smell":"absent","props":[],"is_last":false},"wag":0,"sat":false,"is_moldy":false},{"clues":{"smell":"strong","props":["tape","sticker"],"is_last":false},"wag":96,"sat":true,"is_moldy":true,"reward":"treat"},{"clues":{"smell":"absent","props":[],"is_last":true},"wag":10,"sat":false,"is_moldy":false}]},"mind":{"levels":[26,76,18,10,18,10]}},{"day":1,"occasion":{"inspection":["tape","puddle"]},"search":{"row":[{"contents":"rotten","props":[]},{"contents":"fresh","props":["tape"]},{"contents":"speck","props":[]},{"contents":"fresh","props":["tape"]},{"contents":"fresh","props":[]},{"contents":"fresh","props":[]}],"visits":[{"clues":{"smell":"strong","props":[],"is_last":false},"wag":26,"sat":false,"is_moldy":true},{"clues":{"smell":"absent","props":["tape"],"is_last":false},"wag":76,"sat":true,"is_moldy":false},{"clues":{"smell":"faint","props":[],"is_last":false},"wag":17,"sat":false,"is_moldy":true},{"clues":{"smell":"absent","props":["tape"],"is_last":false},"wag":76,"sat":true,"is_moldy":false},{"clues":{"smell":"absent","props":[],"is_last":false},"wag":0,"sat":false,"is_moldy":false},{"clues":{"smell":"absent","props":[],"is_last":true},"wag":10,"sat":false,"is_moldy":false}]},"mind":{"levels":[26,76,18,10,18,10]}},{"day":2,"occasion":"lesson","search":{"row":[{"contents":"fresh","props":["tape"]},{"contents":"fresh","props":["tape"]},{"contents":"sealed","props":["tape"]},{"contents":"speck","props":["sandwich"]},{"contents":"rotten","props":[]},{"contents":"fresh","props":[]}],"visits":[{"clues":{"smell":"absent","props":["tape"],"is_last":false},"wag":76,"sat":true,"is_moldy":false,"reward":"nothing"},{"clues":{"smell":"absent","props":["tape"],"is_last":false},"wag":64,"sat":true,"is_moldy":false,"reward":"nothing"},{"clues":{"smell":"absent","props":["tape"],"is_last":false},"wag":52,"sat":false,"is_moldy":true},{"clues":{"smell":"faint","props":["sandwich"],"is_last":false},"wag":35,"sat":false,"is_moldy":true},{"clues":{"smell":"strong","props":[],"is_last":false},"wag":26,"sat":false,"is_moldy":true},{"clues":{"smell":"absent","props":[],"is_last":true},"wag":10,"sat":false,"is_moldy":false}]},"mind":{"levels":[26,52,18,10,18,10]}}]}
