12000 brake_loop ready
12035 brake_loop start
12300 can_rx     ready
12326 can_rx     start
12900 logger     ready
13195 can_rx     finish
14359 brake_loop finish
14359 logger     start
17000 brake_loop ready
17029 brake_loop start
18375 brake_loop finish
18495 logger     pause
19600 can_rx     ready
19624 can_rx     start
20134 can_rx     finish
20295 logger     ready
20325 logger     resume
21825 logger     finish
22000 brake_loop ready
22045 brake_loop start
23626 brake_loop finish
26900 can_rx     ready
26900 logger     ready
26938 can_rx     start
27000 brake_loop ready
27829 can_rx     finish
27829 brake_loop start
29403 brake_loop finish
29403 logger     start
31930 logger     pause
32000 brake_loop ready
32043 brake_loop start
33484 brake_loop finish
33730 logger     ready
33760 logger     resume
34200 can_rx     ready
34231 can_rx     start
34785 can_rx     finish
35814 logger     finish
37000 brake_loop ready
37036 brake_loop start
38445 brake_loop finish
40900 logger     ready
40921 logger     start
41500 can_rx     ready
41536 can_rx     start
42000 brake_loop ready
43636 can_rx     finish
43636 brake_loop start
45035 brake_loop finish
47000 brake_loop ready
47030 brake_loop start
48488 brake_loop finish
48800 can_rx     ready
48834 logger     pause
48838 can_rx     start
49659 can_rx     finish
50634 logger     ready
50664 logger     resume
52000 brake_loop ready
52043 brake_loop start
53387 brake_loop finish
53508 logger     finish
54900 logger     ready
54958 logger     start
