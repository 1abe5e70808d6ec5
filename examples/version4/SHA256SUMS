c1c6bf57a6aa1e23cc5c335ec017823f1c799d19b64990821f3ae8469e864b6a  padded
f41dd460367f81d538c0cfd434327edd28dab49cb26b5d4962caa249b27583c4  stars
a593d6d8d7b97ee5c56ad44bf88000384979dd41d76872fccd1012f0c572e88d  whole
