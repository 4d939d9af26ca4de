id,kind,parent
L1,line,
F1,fuse,L1
F2,fuse,L1
T1,transformer,F1
T2,transformer,F1
T3,transformer,F2
T4,transformer,F2
ana,customer,T1
ben,customer,T1
cora,customer,T1
dan,customer,T2
eva,customer,T2
fe,customer,T2
gil,customer,T3
hugo,customer,T3
ines,customer,T3
jun,customer,T4
