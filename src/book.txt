auditor 7 : 21
auditor 9 : 36
auditor 9 :L 36
auditor 9 :LL 36
auditor 9 :LLL 36
auditor 9 :LLLL 36
auditor 9 :LLLLL 36
auditor 9 :LLLLLL 36
auditor 9 :LLLLLLL 36
auditor 9 :LLLLLLLL 36
auditor 9 :LLLLLLLLL 36
auditor 9 :LLLLLLLLLL 36
auditor 9 :LLLLLLLLLLL 36
auditor 9 :LLLLLLLLLLR 36
auditor 9 :LLLLLLLLLR 36
auditor 9 :LLLLLLLR 36
auditor 9 :LLLLLLR 36
auditor 9 :LLLLLLRL 36
auditor 9 :LLLLLLRR 36
auditor 9 :LLLLLR 36
auditor 9 :LLLLLRL 36
auditor 9 :LLLLLRLL 36
auditor 9 :LLLLLRLR 36
auditor 9 :LLLLLRLRR 36
auditor 9 :LLLLLRR 36
auditor 9 :LLLLLRRL 36
auditor 9 :LLLLLRRLR 36
auditor 9 :LLLLLRRR 36
auditor 9 :LLLLLRRRR 36
auditor 9 :LLLLLRRRRL 36
auditor 9 :LLLLLRRRRLL 36
auditor 9 :LLLLLRRRRR 36
auditor 9 :LLLLLRRRRRR 36
auditor 9 :LLLLR 36
auditor 9 :LLLLRL 36
auditor 9 :LLLLRLL 36
auditor 9 :LLLLRLR 36
auditor 9 :LLLR 36
auditor 9 :LLLRL 36
auditor 9 :LLLRLL 36
auditor 9 :LLLRLLL 36
auditor 9 :LLLRLLR 36
auditor 9 :LLLRLR 36
auditor 9 :LLLRR 36
auditor 9 :LLLRRL 36
auditor 9 :LLR 36
auditor 9 :LLRL 36
auditor 9 :LLRLL 36
auditor 9 :LLRLLL 36
auditor 9 :LLRLLLL 36
auditor 9 :LLRLLLLR 36
auditor 9 :LLRLLLR 36
auditor 9 :LLRLLLRR 36
auditor 9 :LLRLLR 36
auditor 9 :LLRLR 36
auditor 9 :LLRLRL 36
auditor 9 :LLRR 36
auditor 9 :LLRRL 36
auditor 9 :LLRRLL 36
auditor 9 :LLRRR 36
auditor 9 :LLRRRR 36
auditor 9 :LR 36
auditor 9 :LRL 36
auditor 9 :LRLL 36
auditor 9 :LRLLL 36
auditor 9 :LRLLLL 36
auditor 9 :LRLLLLR 36
auditor 9 :LRLLLLRL 36
auditor 9 :LRLLLLRR 36
auditor 9 :LRLLLR 36
auditor 9 :LRLLR 36
auditor 9 :LRLLRL 36
auditor 9 :LRLR 36
auditor 9 :LRLRL 36
auditor 9 :LRLRLL 36
auditor 9 :LRLRR 36
auditor 9 :LRLRRR 36
auditor 9 :LRR 36
auditor 9 :LRRL 36
auditor 9 :LRRLL 36
auditor 9 :LRRLLL 36
auditor 9 :LRRLR 36
auditor 9 :LRRLRR 36
auditor 9 :LRRR 36
auditor 9 :LRRRL 36
auditor 9 :LRRRLR 36
auditor 9 :LRRRR 36
auditor 9 :LRRRRL 36
auditor 9 :LRRRRR 36
auditor 9 :LRRRRRR 36
auditor 9 :LRRRRRRR 36
auditor 9 :LRRRRRRRR 36
auditor 9 :LRRRRRRRRR 36
auditor 9 :LRRRRRRRRRL 36
auditor 9 :LRRRRRRRRRR 36
auditor 9 :R 36
auditor 9 :RL 36
auditor 9 :RLL 36
auditor 9 :RLLL 36
auditor 9 :RLLLL 36
auditor 9 :RLLLLL 36
auditor 9 :RLLLLLL 36
auditor 9 :RLLLLLLL 36
auditor 9 :RLLLLLLLL 36
auditor 9 :RLLLLLLLLL 36
auditor 9 :RLLLLLLLLLL 36
auditor 9 :RLLLLLLLLLR 36
auditor 9 :RLLLLR 36
auditor 9 :RLLLR 36
auditor 9 :RLLLRL 36
auditor 9 :RLLR 36
auditor 9 :RLLRL 36
auditor 9 :RLLRLL 36
auditor 9 :RLLRR 36
auditor 9 :RLLRRR 36
auditor 9 :RLR 36
auditor 9 :RLRL 36
auditor 9 :RLRLL 36
auditor 9 :RLRLLL 36
auditor 9 :RLRLR 36
auditor 9 :RLRLRR 36
auditor 9 :RLRR 36
auditor 9 :RLRRL 36
auditor 9 :RLRRLR 36
auditor 9 :RLRRR 36
auditor 9 :RLRRRL 36
auditor 9 :RLRRRR 36
auditor 9 :RLRRRRL 36
auditor 9 :RLRRRRLL 36
auditor 9 :RLRRRRLR 36
auditor 9 :RR 36
auditor 9 :RRL 36
auditor 9 :RRLL 36
auditor 9 :RRLLL 36
auditor 9 :RRLLLL 36
auditor 9 :RRLLR 36
auditor 9 :RRLLRR 36
auditor 9 :RRLR 36
auditor 9 :RRLRL 36
auditor 9 :RRLRLR 36
auditor 9 :RRLRR 36
auditor 9 :RRLRRL 36
auditor 9 :RRLRRR 36
auditor 9 :RRLRRRL 36
auditor 9 :RRLRRRLL 36
auditor 9 :RRLRRRR 36
auditor 9 :RRLRRRRL 36
auditor 9 :RRR 36
auditor 9 :RRRL 36
auditor 9 :RRRLL 36
auditor 9 :RRRLLR 36
auditor 9 :RRRLR 36
auditor 9 :RRRLRL 36
auditor 9 :RRRLRR 36
auditor 9 :RRRLRRL 36
auditor 9 :RRRLRRR 36
auditor 9 :RRRR 36
auditor 9 :RRRRL 36
auditor 9 :RRRRLR 36
auditor 9 :RRRRLRL 36
auditor 9 :RRRRLRR 36
auditor 9 :RRRRR 36
auditor 9 :RRRRRL 36
auditor 9 :RRRRRLL 36
auditor 9 :RRRRRLLL 36
auditor 9 :RRRRRLLLL 36
auditor 9 :RRRRRLLLLL 36
auditor 9 :RRRRRLLLLLL 36
auditor 9 :RRRRRLLLLR 36
auditor 9 :RRRRRLLLLRR 36
auditor 9 :RRRRRLLR 36
auditor 9 :RRRRRLLRL 36
auditor 9 :RRRRRLR 36
auditor 9 :RRRRRLRL 36
auditor 9 :RRRRRLRLL 36
auditor 9 :RRRRRLRR 36
auditor 9 :RRRRRR 36
auditor 9 :RRRRRRL 36
auditor 9 :RRRRRRLL 36
auditor 9 :RRRRRRLR 36
auditor 9 :RRRRRRR 36
auditor 9 :RRRRRRRL 36
auditor 9 :RRRRRRRR 36
auditor 9 :RRRRRRRRR 36
auditor 9 :RRRRRRRRRL 36
auditor 9 :RRRRRRRRRR 36
auditor 9 :RRRRRRRRRRL 36
auditor 9 :RRRRRRRRRRR 36
detective 9 : 19
detective 9 :L 19
detective 9 :LL 19
detective 9 :LLL 19
detective 9 :LLLL 19
detective 9 :LLLR 19
detective 9 :LLR 19
detective 9 :LLRL 19
detective 9 :LLRR 19
detective 9 :LR 19
detective 9 :LRL 19
detective 9 :LRLL 19
detective 9 :LRLLL 19
detective 9 :LRLR 19
detective 9 :LRLRL 19
detective 9 :LRR 19
detective 9 :LRRL 19
detective 9 :LRRR 19
detective 9 :R 19
detective 9 :RL 19
detective 9 :RLL 19
detective 9 :RLLL 19
detective 9 :RLLR 19
detective 9 :RLR 19
detective 9 :RLRL 19
detective 9 :RLRLR 19
detective 9 :RLRR 19
detective 9 :RLRRR 19
detective 9 :RR 19
detective 9 :RRL 19
detective 9 :RRLL 19
detective 9 :RRLR 19
detective 9 :RRR 19
detective 9 :RRRL 19
detective 9 :RRRR 19
gambler 7 : 21
gambler 9 : 36
gambler 9 :L 36
gambler 9 :LL 36
gambler 9 :LLL 36
gambler 9 :LLLL 36
gambler 9 :LLLLL 36
gambler 9 :LLLLLL 36
gambler 9 :LLLLLLL 36
gambler 9 :LLLLLLLL 36
gambler 9 :LLLLLLLLL 36
gambler 9 :LLLLLLLLLL 36
gambler 9 :LLLLLLLLLLL 36
gambler 9 :LLLLLLLLLLLL 36
gambler 9 :LLLLLLLLLLLLL 36
gambler 9 :LLLLLLLLLLLLLL 36
gambler 9 :LLLLLLLLR 36
gambler 9 :LLLLLLLLRR 36
gambler 9 :LLLLLLLLRRR 36
gambler 9 :LLLLLLLLRRRR 36
gambler 9 :LLLLLLLLRRRRR 36
gambler 9 :LLLLLLLLRRRRRR 36
gambler 9 :LLLLLLLLRRRRRRR 36
gambler 9 :LLLLLLR 29
gambler 9 :LLLLLR 29
gambler 9 :LLLLLRL 29
gambler 9 :LLLLR 29
gambler 9 :LLLLRL 29
gambler 9 :LLLLRLL 29
gambler 9 :LLLR 29
gambler 9 :LLLRL 29
gambler 9 :LLLRLL 29
gambler 9 :LLLRLLL 29
gambler 9 :LLR 29
gambler 9 :LLRL 29
gambler 9 :LLRLL 29
gambler 9 :LLRLLL 29
gambler 9 :LLRLLLL 29
gambler 9 :LR 29
gambler 9 :LRL 29
gambler 9 :LRLL 29
gambler 9 :LRLLL 29
gambler 9 :LRLLLL 29
gambler 9 :LRLLLLL 29
gambler 9 :LRR 29
gambler 9 :LRRR 29
gambler 9 :LRRRR 29
gambler 9 :LRRRRR 29
gambler 9 :LRRRRRR 29
gambler 9 :R 36
gambler 9 :RL 29
gambler 9 :RLL 29
gambler 9 :RLLL 29
gambler 9 :RLLLL 29
gambler 9 :RLLLLL 29
gambler 9 :RLLLLLL 29
gambler 9 :RLR 29
gambler 9 :RLRR 29
gambler 9 :RLRRR 29
gambler 9 :RLRRRR 29
gambler 9 :RLRRRRR 29
gambler 9 :RR 36
gambler 9 :RRL 29
gambler 9 :RRLR 29
gambler 9 :RRLRR 29
gambler 9 :RRLRRR 29
gambler 9 :RRLRRRR 29
gambler 9 :RRR 36
gambler 9 :RRRL 29
gambler 9 :RRRLR 29
gambler 9 :RRRLRR 29
gambler 9 :RRRLRRR 29
gambler 9 :RRRR 36
gambler 9 :RRRRL 29
gambler 9 :RRRRLR 29
gambler 9 :RRRRLRR 29
gambler 9 :RRRRR 36
gambler 9 :RRRRRL 29
gambler 9 :RRRRRLR 29
gambler 9 :RRRRRR 36
gambler 9 :RRRRRRL 29
gambler 9 :RRRRRRR 36
gambler 9 :RRRRRRRR 36
gambler 9 :RRRRRRRRL 36
gambler 9 :RRRRRRRRLL 36
gambler 9 :RRRRRRRRLLL 36
gambler 9 :RRRRRRRRLLLL 36
gambler 9 :RRRRRRRRLLLLL 36
gambler 9 :RRRRRRRRLLLLLL 36
gambler 9 :RRRRRRRRLLLLLLL 36
gambler 9 :RRRRRRRRR 36
gambler 9 :RRRRRRRRRR 36
gambler 9 :RRRRRRRRRRR 36
gambler 9 :RRRRRRRRRRRR 36
gambler 9 :RRRRRRRRRRRRR 36
gambler 9 :RRRRRRRRRRRRRR 36
judge 9 : 15
judge 9 :L 15
judge 9 :R 15
librarian 7 : 14
librarian 7 :L 14
librarian 7 :R 14
librarian 9 : 21
librarian 9 :L 21
librarian 9 :LL 20
librarian 9 :LLL 20
librarian 9 :LLLL 20
librarian 9 :LLLLL 19
librarian 9 :LLLLLL 19
librarian 9 :LLLLLR 19
librarian 9 :LLLLR 20
librarian 9 :LLLLRL 19
librarian 9 :LLLLRR 20
librarian 9 :LLLLRRL 20
librarian 9 :LLLLRRR 20
librarian 9 :LLLR 20
librarian 9 :LLLRL 19
librarian 9 :LLLRLL 19
librarian 9 :LLLRLR 19
librarian 9 :LLLRR 20
librarian 9 :LLLRRL 19
librarian 9 :LLLRRR 20
librarian 9 :LLLRRRL 20
librarian 9 :LLLRRRR 20
librarian 9 :LLR 20
librarian 9 :LLRL 20
librarian 9 :LLRLL 19
librarian 9 :LLRLLL 19
librarian 9 :LLRLLR 19
librarian 9 :LLRLR 20
librarian 9 :LLRLRL 19
librarian 9 :LLRLRR 20
librarian 9 :LLRLRRL 20
librarian 9 :LLRLRRR 20
librarian 9 :LLRR 20
librarian 9 :LLRRL 19
librarian 9 :LLRRLL 19
librarian 9 :LLRRLR 19
librarian 9 :LLRRR 20
librarian 9 :LLRRRL 19
librarian 9 :LLRRRR 20
librarian 9 :LLRRRRL 20
librarian 9 :LLRRRRR 20
librarian 9 :LR 21
librarian 9 :LRL 21
librarian 9 :LRLL 21
librarian 9 :LRLLL 21
librarian 9 :LRLLLL 20
librarian 9 :LRLLLLL 20
librarian 9 :LRLLLLR 20
librarian 9 :LRLLLR 21
librarian 9 :LRLLLRL 20
librarian 9 :LRLLLRR 21
librarian 9 :LRLLLRRL 21
librarian 9 :LRLLLRRR 21
librarian 9 :LRLLR 21
librarian 9 :LRLLRL 20
librarian 9 :LRLLRLL 20
librarian 9 :LRLLRLR 20
librarian 9 :LRLLRR 21
librarian 9 :LRLLRRL 20
librarian 9 :LRLLRRR 21
librarian 9 :LRLLRRRL 21
librarian 9 :LRLLRRRR 21
librarian 9 :LRLR 21
librarian 9 :LRLRL 21
librarian 9 :LRLRLL 20
librarian 9 :LRLRLLL 20
librarian 9 :LRLRLLR 20
librarian 9 :LRLRLR 21
librarian 9 :LRLRLRL 20
librarian 9 :LRLRLRR 21
librarian 9 :LRLRLRRL 21
librarian 9 :LRLRLRRR 21
librarian 9 :LRLRR 21
librarian 9 :LRLRRL 20
librarian 9 :LRLRRLL 20
librarian 9 :LRLRRLR 20
librarian 9 :LRLRRR 21
librarian 9 :LRLRRRL 20
librarian 9 :LRLRRRR 21
librarian 9 :LRLRRRRL 21
librarian 9 :LRLRRRRR 21
librarian 9 :LRR 21
librarian 9 :LRRL 21
librarian 9 :LRRLL 21
librarian 9 :LRRLLL 20
librarian 9 :LRRLLLL 20
librarian 9 :LRRLLLR 20
librarian 9 :LRRLLR 21
librarian 9 :LRRLLRL 20
librarian 9 :LRRLLRR 21
librarian 9 :LRRLLRRL 21
librarian 9 :LRRLLRRR 21
librarian 9 :LRRLR 21
librarian 9 :LRRLRL 20
librarian 9 :LRRLRLL 20
librarian 9 :LRRLRLR 20
librarian 9 :LRRLRR 21
librarian 9 :LRRLRRL 20
librarian 9 :LRRLRRR 21
librarian 9 :LRRLRRRL 21
librarian 9 :LRRLRRRR 21
librarian 9 :LRRR 21
librarian 9 :LRRRL 21
librarian 9 :LRRRLL 20
librarian 9 :LRRRLLL 20
librarian 9 :LRRRLLR 20
librarian 9 :LRRRLR 21
librarian 9 :LRRRLRL 20
librarian 9 :LRRRLRR 21
librarian 9 :LRRRLRRL 21
librarian 9 :LRRRLRRR 21
librarian 9 :LRRRR 21
librarian 9 :LRRRRL 20
librarian 9 :LRRRRLL 20
librarian 9 :LRRRRLR 20
librarian 9 :LRRRRR 21
librarian 9 :LRRRRRL 20
librarian 9 :LRRRRRR 21
librarian 9 :LRRRRRRL 21
librarian 9 :LRRRRRRR 21
librarian 9 :R 21
librarian 9 :RL 20
librarian 9 :RLL 20
librarian 9 :RLLL 20
librarian 9 :RLLLL 19
librarian 9 :RLLLLL 19
librarian 9 :RLLLLR 19
librarian 9 :RLLLR 20
librarian 9 :RLLLRL 19
librarian 9 :RLLLRR 20
librarian 9 :RLLLRRL 20
librarian 9 :RLLLRRR 20
librarian 9 :RLLR 20
librarian 9 :RLLRL 19
librarian 9 :RLLRLL 19
librarian 9 :RLLRLR 19
librarian 9 :RLLRR 20
librarian 9 :RLLRRL 19
librarian 9 :RLLRRR 20
librarian 9 :RLLRRRL 20
librarian 9 :RLLRRRR 20
librarian 9 :RLR 20
librarian 9 :RLRL 20
librarian 9 :RLRLL 19
librarian 9 :RLRLLL 19
librarian 9 :RLRLLR 19
librarian 9 :RLRLR 20
librarian 9 :RLRLRL 19
librarian 9 :RLRLRR 20
librarian 9 :RLRLRRL 20
librarian 9 :RLRLRRR 20
librarian 9 :RLRR 20
librarian 9 :RLRRL 19
librarian 9 :RLRRLL 19
librarian 9 :RLRRLR 19
librarian 9 :RLRRR 20
librarian 9 :RLRRRL 19
librarian 9 :RLRRRR 20
librarian 9 :RLRRRRL 20
librarian 9 :RLRRRRR 20
librarian 9 :RR 21
librarian 9 :RRL 21
librarian 9 :RRLL 21
librarian 9 :RRLLL 21
librarian 9 :RRLLLL 20
librarian 9 :RRLLLLL 20
librarian 9 :RRLLLLR 20
librarian 9 :RRLLLR 21
librarian 9 :RRLLLRL 20
librarian 9 :RRLLLRR 21
librarian 9 :RRLLLRRL 21
librarian 9 :RRLLLRRR 21
librarian 9 :RRLLR 21
librarian 9 :RRLLRL 20
librarian 9 :RRLLRLL 20
librarian 9 :RRLLRLR 20
librarian 9 :RRLLRR 21
librarian 9 :RRLLRRL 20
librarian 9 :RRLLRRR 21
librarian 9 :RRLLRRRL 21
librarian 9 :RRLLRRRR 21
librarian 9 :RRLR 21
librarian 9 :RRLRL 21
librarian 9 :RRLRLL 20
librarian 9 :RRLRLLL 20
librarian 9 :RRLRLLR 20
librarian 9 :RRLRLR 21
librarian 9 :RRLRLRL 20
librarian 9 :RRLRLRR 21
librarian 9 :RRLRLRRL 21
librarian 9 :RRLRLRRR 21
librarian 9 :RRLRR 21
librarian 9 :RRLRRL 20
librarian 9 :RRLRRLL 20
librarian 9 :RRLRRLR 20
librarian 9 :RRLRRR 21
librarian 9 :RRLRRRL 20
librarian 9 :RRLRRRR 21
librarian 9 :RRLRRRRL 21
librarian 9 :RRLRRRRR 21
librarian 9 :RRR 21
librarian 9 :RRRL 21
librarian 9 :RRRLL 21
librarian 9 :RRRLLL 20
librarian 9 :RRRLLLL 20
librarian 9 :RRRLLLR 20
librarian 9 :RRRLLR 21
librarian 9 :RRRLLRL 20
librarian 9 :RRRLLRR 21
librarian 9 :RRRLLRRL 21
librarian 9 :RRRLLRRR 21
librarian 9 :RRRLR 21
librarian 9 :RRRLRL 20
librarian 9 :RRRLRLL 20
librarian 9 :RRRLRLR 20
librarian 9 :RRRLRR 21
librarian 9 :RRRLRRL 20
librarian 9 :RRRLRRR 21
librarian 9 :RRRLRRRL 21
librarian 9 :RRRLRRRR 21
librarian 9 :RRRR 21
librarian 9 :RRRRL 21
librarian 9 :RRRRLL 20
librarian 9 :RRRRLLL 20
librarian 9 :RRRRLLR 20
librarian 9 :RRRRLR 21
librarian 9 :RRRRLRL 20
librarian 9 :RRRRLRR 21
librarian 9 :RRRRLRRL 21
librarian 9 :RRRRLRRR 21
librarian 9 :RRRRR 21
librarian 9 :RRRRRL 20
librarian 9 :RRRRRLL 20
librarian 9 :RRRRRLR 20
librarian 9 :RRRRRR 21
librarian 9 :RRRRRRL 20
librarian 9 :RRRRRRR 21
librarian 9 :RRRRRRRL 21
librarian 9 :RRRRRRRR 21
