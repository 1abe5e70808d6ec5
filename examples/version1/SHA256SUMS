e3b0c44298fc1c149afbf4c8996fb92427ae41e4649b934ca495991b7852b855  empty
25fb8032a9a2ed24fb6d3e342f35f39fc444c774fc97266a81158f31186b0b95  couplet
c38387baabac7c6d7c998245783e9346f928201b489ece109f6a7e7a7871c48a  stanza
1d08e34df55dbf6b954cfc3c136d91293860c89de2f78ad55fc0bf41ef5b267e  layouts
edec9ee915f933f94ec50b59f88ce1ebd14c8f6c269162b1f80ebef2df2d7bc7  remainders
3217d5f1de46f02995a84db3c0a9f6f36939a023b2ab2f1d45defbaedd5d8f95  index
005be9a13977a3d5feeec7da5e780355a241aec71c4abf0e29e4cf7e1a8b35b6  scattered
75a9021a5ac04ffe1fdbffddac5776aa9583aa8203653f992b11ea45c52fa39c  long
