9c4e3704e8fdcb822aaac75fe7cd51ac34641a38fbee32f9fc7397dbc54cae73  collection
91c3a2c013e95ae0bb7e0c09d77ba1d87d5957f32401cc22a1411e8805857073  many
0029684c5927f9b0fa7054b1b2411008e464da09f3dc43eba307616eb01cdfcc  shepherd
