@./bench/monorepo
=Generator_add_file#cb651024 5604c26d 262144 c641801b74863e8085abe47f585b85bb3485988c801b7486bb348575c2803e8077000175585b75585b771b74803e8080ba8a7775c28000017f16ba7d1b748122738000017d1b748237768200017d000080
=Generator_add_package#0eebcfe2 f8d62f4b 2048 0001801b74853248841b748d21e48dc64184cb10803e808043af7c30fd80
=Generator_file_of#eb6f471d 1069d3de 262144 655f80
=Generator_index_of#08b68b66 4f99c18e 16384 2a3280
=Generator_likely_name#9ed402f5 45730918 262144 abc3800001808d26800001801a118010dd800001800001770000802a3276000001
=Generator_new_name#d9f426da 4a4b64e3 1048576 10dd8000010143af801feb80
=Generator_path_of#8058c13f 17cd58b8 262144 6783802a3201000080
=Generator_pick#180961af 4a2c2457 4194304 6f9480
=Generator_queries#3b8a6af5 b4d68604 1 43af801b74a5f708a5000080
=Generator_reexport_from#1e28380c f7ab4e2a 16384 3e808000007e30fd7e
=Generator_sample_of#5b0cedb9 c10b80e0 262144 4bdd80
=Generator_tangle_group#8c679257 9955ae83 1 fb6f801b748b00018b1b749000018f1b74993e8099b9f997000197988c97bb3499bb348fbb348b000080
=Monorepo_load#7c21a351 312671e4 524288 abc3800001801b7487000487585b86585b7f585b82bb3487000001000080000001
=Monorepo_new#30e70597 460b7fa1 1 0aa3801b748fc6418f0001801b7497c641975d20801b7497c64197000080
@./core/board
=Board_block#329f259e 635297cf 16384 abc38000018000010110dd8010dd80abc3800001730001803e8080000071abc380abc38000018010dd8010dd8000018000017410dd80585b80000280abc38000018010dd8000018000010110dd80585b80000280000280abc380000180abc380000001abc380000180abc3800001808d268030fd80abc3770001778d26770001778d26770001778d2677585b6f000176000077abc374000174abc374000174742b74d46d733f5274abc3010001010001010000012a3201
=Board_break_cycle#6303a9e3 33584ed7 32 0001801b7483abc3820001829e658210dd820001820001828e5282000101bb348210dd802a32800001011b7401abc30100010110df01000001
=Board_call_up_helper#f3bd823b 9e0785cf 65536 000180abc380000180447980f0807200018010dd80abc37200027210dd7200017200010110dd72585b7200017200016f000272abc372000172000072000080
=Board_end_waits#94edeec2 af4b7c93 4096 abc380abc380000180585b801b7480abc37810dd7800017700017310dd783e8077000277000177000177bb34780000802a3201
=Board_enter#3c1f9c0f ddc0d5c0 4096 abc380585b80000080
=Board_find_cycle#9f3a9646 d45aca82 512 0001801b7482abc382000182174f821b7480e034790001800002803e807900007210dd803e8080000078bb3480000001000080000001
=Board_find_lead#5b20f7f9 0bacf3c3 16384 1030801b7480abc3800001808d2680000080abc379cb10773e8077000071bb3477000076000063
=Board_form_queues#e2fe7ab2 c0af7b9b 4096 585b801b74808ef60110dd01253e01000201000101abc301585b0100010100010130fd80
=Board_give#5b8d20c9 fdfe2075 32 abc38000018000010110dd8010dd80abc38010dd8000018000010110dd80253e80000280abc38000018010dd80e12680cb108000018000010110dd80c93b8000010110dd800001801b7484c16083abc380000180dc0d802a32010000010000012a3201
=Board_hand_over#22f55a18 0c45d3ff 32 dee280bb348000010110dd800001801b7483abc38200018290418210dd800001010001801b7482000280000280cdcb017d978000028000027fbb348000018010dd80abc380000180988c801b74833e8082abc380000180988c80bb348210dd80f0807ff0807dabc380000180ce7f800000012a3201
=Board_is_asleep#fd4f3780 28170a05 1024 abc3800000802a3201
=Board_leave#d2a12458 3d9f76f4 4096 abc380ba8a801b7480c64101000080000001
=Board_offer#6a447971 7f054c0a 16384 abc38000018000010110dd8010dd80abc380000180121680f080800001012a32802a3201
=Board_resume#119afa45 c8682e4e 1024 3e808000007eabc37e00017e8d267e00017e9e657e00007610dd7eabc37610dd7600017600010110dd76253e76000276000076abc37e00017e8d267e00017ef84c7e00007100007e
=Board_wake_helper#6c1b1fbe 22515b8b 65536 abc380585b72000080
=Board_wake_waiters#5ae05683 30ee5a9c 128 585b801b7482c64180000080
=Desk_confirmed_wait#11d07f34 c67f89f8 16384 10dd8000018000017610dd8010dd80000080000076
=Desk_drop_offers#c7f1f22f a3527d55 16384 0001801b748170f6801b747df0807d00010100017d000080
=Desk_remove_waiters#df2aa694 3cd5e557 4096 2afd801b7481bb347c000080
=Desk_take_lead#d9080a57 4216b311 16384 0001801b74855334843776820001840364801b7480f8f080cb10807c51015495801b7401cb10012e1601253e013e80801b7401cb10012e1601253e0110dd8000017870f680cdcb80000080000001000079
@./core/module_table
=Handle_id#75833d7a f5c137e4 65536 1ad280
=ModuleTable_find#00fc6b31 559ec08b 524288 909d801b74805283809e0e8000018010dd8000016520c18010dd8210dd8210dd80403965af2080c93b80000173c93b801b7484735f830d4d80cb10807c51015495801b7401cb10012e1601253e013e80801b7401cb10012e1601253e010001800002800001801b7480af2080c93b800001732ae780cb10807c5101ec3d80cb10807c5101fc47800d4d79cb107b7c51780001790d4d80cb10807c5178c31d80cb1080cdcb80000001988c7900008000007246ba7f000168bb347f00017f
=ModuleTable_find_solved#b2453779 bccfe14b 4096 10dd8000017320c18010dd8310dd8210dd73403973af2001c93b01000101c93b011b7401735f010d4d01cb10017c51015495011b7401cb10012e1601253e013e80011b7401cb10012e1601253e0100010100027300018010dd8000008010dd73cad973000101000073000101af2001c93b01000101c09201cb10017c5101ec3d01cb10017c5101fc47010d4d01cb10017c51010001010d4d01cb10017c5101c31d01cb1001cdcb01000001988c011a700146ba82000170bb3482000182
=ModuleTable_grow_slots#d5d5e386 e81c9dcb 2048 4cb0801b749210dd9220c19110dd92000191bb349246ba8d00017abb348d00018d000080
=ModuleTable_has#f72a33d3 4f99c18e 1048576 2a3280
=ModuleTable_keep_source#1fba2cf9 3a5a3d97 65536 909d801b7480000280a3b8803f52802a32012a3201
=ModuleTable_names#b6cffdc0 4f99c18e 4096 2a3280
=ModuleTable_prefetch#b73076f9 af648061 524288 d7ff80
=ModuleTable_publish_list#828d12a2 d834789b 524288 909d801b7480000280a3b8802bdd80585b01c7ed80000180000176000180cb1080c83201cad980bb3476000180cb1080c83201cad980000176cb1077c83275c93b76000180cb1080c83201cad980000176cad980ed308000010110dd800000761b7480725d6a4642801b7480000280a3b8803dd3809f8c83cad9800000802a320146ba8200016fbb34820001822a32012a32012a32012a3201
=ModuleTable_publish_set#20904173 28f042fa 32768 909d801b7480000280a3b8804d8980909d7a1b747a00027aa3b87a3dd37a9f8c7ecad97a00017a2a320146ba7c000168bb347c00017c2a32012a32010000802a32012a3201
=ModuleTable_share_page#bc77208b 206093ad 16384 1c1080
=ModuleTable_visit#ad7ad9e7 dfc02eed 524288 87c680585b6f20c1809e658310dd8310dd7c40397aaf207ac93b77000178c93b7a1b747e735f7d0d4d7acb107a7c510154957a1b7401cb10012e1601253e013e807a1b7401cb10012e1601253e0100017a00027c10dd8010dd7f2a32011b747ff0807f00017210dd7f00017ffc7272cad97f000172ccc07f1b7480af207ac93b770001782ae77acb107a7c5101ec3d7acb107a7c5101fc477a0d4d77cb10787c51750001770d4d7acb107a7c5175c31d7acb1077cdcb77000001988c7810dd7aed307700017800007acad98010dd7a585b0100027a00007a10dd7f10dd012a320100000100007f46ba8200016fbb3482000182
=ModuleTable_watch#17180abd 0fa3dbfd 256 10dd8000010120c18010dd8210dd8210dd80403980af2074c93b01000174c93b741b7478735f770d4d74cb10747c51015495741b7401cb10012e1601253e013e80741b7401cb10012e1601253e0100017400028000018010dd803f528000007446ba80000172bb3480000180
@./core/name_sort
=sorted_by_comparing#64de700b 67b62ebb 2048 0001801b748257257fabc38000017f00017d1b747ff09b7d1b747d000101bb347dbb347d00017d000080
=sorted_distinct#2ac99741 533194b3 16384 1b74801b74802a327a75d9801b748e27898e0001801b748e27898e00018010dd840001801b748da3b88dbb348d10dd8000017ebb347d1b748b4eae8b00017d00008012ea831b749002d58f0001011b7401a2240100010104fe8f38878f7e3483f13e831b748f9a678f73b38fc1778fc93b8e972f8fcb1083000183585b01a6ff83000001
@./core/records
=Records_add_set#44502fef c663d21f 32768 c82c80585b01c7ed8000017a000180000180cb1080c83201cad980bb3480000180cb1080c83201cad980000180cb1081c8327fc93b80000180cb1081c8327fcad980000180000080
=Records_has#c57c4d81 90a6cd76 1048576 00028000007d10dd7faf207fc93b7f00016700017f1b74830d4d83cb10837c510110dd833c3a7f00017deddc8300017dfcdf7fce7f78
=Records_names#091d0e4b dd77996a 4096 10dd800001011b7401af2001c93b010001010d4d01cb10017c51015495011b7401cb10012e1601253e013e80011b7401cb10012e1601253e01bb3401000001cacd80
=Records_seal_page#a36f69d8 52a0584b 16384 10dd802a3201000080
=Records_share_page#d6bdb10e 31a21cae 16384 10dd80585b80cb10801b74800000802a3201
@./core/solver
=Job_add_own_names#51f3682c 99fc7dd6 32768 324c801b74830d4d81cb10817c51015495811b7401cb10012e1601253e013e80811b7401cb10012e1601253e01000281000101000181bb34810001801b748a0d4d8acb108a7c510154958a1b7401cb10012e1601253e013e808a1b7401cb10012e1601253e016e578a10dd890002899e6589585b8900028900018410dd890d4d89cb10897c51015495891b7401cb10012e1601253e013e80891b7401cb10012e1601253e018e52890001701b74740d4d74cb10747c510110dd743c3a71000170eddc73000101000170f0808910dd8910dd8910dd8900017e0001891b748b5eff89cb10897c51015495891b7401cb10012e1601253e013e80891b7401cb10012e1601253e01bb34890001893e80850d4d84cb10847c51015495841b7401cb10012e1601253e013e80841b7401cb10012e1601253e0100028400010100018400018400018500018abb348a000080
=Job_add_said_facts#d382232d 27ca45f8 32768 911d801b74820d4d81cb10817c51015495811b7401cb10012e1601253e013e80811b7401cb10012e1601253e01abc381000175bb34810001801b74880d4d88cb10887c51015495881b7401cb10012e1601253e013e80881b7401cb10012e1601253e01abc3883e8079000178000179bb3488000080
=Job_add_starred_facts#e6574eef 4c872fae 32768 4039801b7486000286016985a3118443af7b000185000001bb3486000080
=Job_build_answers#54c91926 6fdf17df 8192 0001801b74849e23840001801b7485572585000080
=Job_first_facts#129fce02 a015131a 8192 43af801b7486e7ec85000080
=Job_follow_forwards#6114d74d f75d2f0e 8192 abc38000007c39687f
=Job_is_alone#a8c48334 52a0584b 32768 10dd802a327f00007c
=Job_is_supplied#db485de9 2c14ff1b 262144 0d4d80cb10807c51015495801b7401cb10012e1601253e013e80801b7401cb10012e1601253e016e578000017e10dd7e00017900027f00007e10dd7e988c731b74740d4d74cb10747c510110dd743c3a73000173eddc71000101fcdf7310dd7e2a327910dd7d00007d000001
=Job_list_of#75dce387 8d99b598 32768 4039801b74823e808000017fbb34800001801b74820d4d80cb10807c51015495801b7401cb10012e1601253e013e80801b7401cb10012e1601253e01000280000101e5eb8047fa0154c880848671fef780f6ed803e8075000167419680cb1080c83201e12680cdcb80000180bb3480000001000080
=Job_names_of_group#1621b79d 084f8326 65536 10dd80dbb580909d7f1b747f00017c00017d30207f00017d1b74805dd17fcb107d8e3f7d00010100017d1b7480e6607f1b747f00017e000179d7827f1b74860002860169859e658510dd8500016f0001851b748b5eff8acb108a7c510154958a1b7401cb10012e1601253e013e808a1b7401cb10012e1601253e01bb348a00018510dd7b1b740100017b00017bb7c17f1b747f00037d43af7b00017b00017d00000100017f000185000001bb3486bb347fdbab7d000001
=Job_rules_for#972b6a49 3567bff1 8192 585b801b74837f6982cb10827c51015495821b7401cb10012e1601253e013e80821b7401cb10012e1601253e01abc382000101403982bb34820001801b74837f6982cb10827c51015495821b7401cb10012e1601253e013e80821b7401cb10012e1601253e01c64182000080
=Job_solve#3cca90a0 a39bd544 32768 3e80802a327f30fd7c
=Job_solve_alone#7c83c2d9 f8ea1c00 32768 04ab80
=Job_solve_groups#1581baa5 62aef67a 8192 30fd80
=Job_split_forwards#ca98c58d 599e2044 8192 585b801b74850001851b748d6e578d7f6986cb10867c51015495861b7401cb10012e1601253e013e80861b7401cb10012e1601253e013e8086000186fc7281000186bb348dbb3485000080
=Job_star_groups#2bcf3a2c 62aef67a 8192 30fd80
=Job_star_importers#037270c3 92574eb1 8192 585b801b74860001851b748c00028b9e658a6b3385b17683bb348bbb3485000080
=Member_large_sets#6f003291 c5be4cb1 32768 0001801b748510dd85cb1080174f7c000101000180bb3485000080
=Progress_none_yet#d764fab7 00000000 32768 000080
=SetFacts_add_facts#6235d1f7 5828243f 8192 3e8080abc38043af80abc380000180988c801b7481bb347d000080000067
=Wanted_add#a93dcf8d b3c229a1 16384 000280000001abc380000077e5eb8047fa0154c880848671fef780c6a980
=Wanted_add_facts#ffc70b9a 67f1d27e 262144 0001801b74860d4d85cb10857c51015495851b7401cb10012e1601253e013e80851b7401cb10012e1601253e01e5eb8547fa0154c885848676fef785217d85000185abc37800017700017600017810dd85000177bb3485000080
=Wanted_fact_about#47f4a36c 4ce27f1c 524288 000280000001e5eb8047fa0154c880848671fef780217d80000180abc37300017100017000017310dd80321171000080
=Wanted_new#f8f94bb8 019d6292 8192 dc9a80
=Wanted_numbers_in#10b21b15 7c82a7f4 8192 28da80585b6e1b7481e5eb8147fa0154c881848672fef781217d81000181abc37800017700017400017810dd81000177bb348100016e585b801b74833e808200017dbb3482000180000080
=add_list#4068db2d a78f2313 32768 0001801b74840d4d84cb10847c51015495841b7401cb10012e1601253e013e80841b7401cb10012e1601253e01bb3484000080
=expected_names#3f524d03 ce455d66 32768 0001801b748810dd88000187000181eddc8834a280b78280000001
=is_short#3c267201 88f3a216 65536 93a2802a327f00007b
=plainly_declares#79467bac e14c8b8d 65536 00028000007a2a3280
=with_fired#04553c4b 54aaf3c8 8192 0001801b7483174f82403982bb3482000080
@./core/sorted_set
=Run_has#c43f3368 e30a8f0f 131072 e5eb8047fa0154c880848671fef780baeb80
=Run_has_tagged#6cb9049e 1c804862 131072 585b8054c881b1337dcb107d7c510154957d1b7401cb10012e1601253e013e807d1b7401cb10012e1601253e0100027dbb0101585b7d00027d00017dabc38048477fcb107f7c510154957f1b7401cb10012e1601253e013e807f1b7401cb10012e1601253e0100027f00007f3f7e7110dd7d2a326f00007d
=Run_list#bd3d5e87 7922c161 4096 0001801b74946d5e94cb10947c51015495941b7401cb10012e1601253e013e80941b7401cb10012e1601253e01bb349410dd8030fd01000080
=Union_add_run#85ba1c5d 0c0dd30d 16384 1d61801b7484bb34830001801b748f8b2e8fcb108f7c510154958f1b7401cb10012e1601253e013e808f1b7401cb10012e1601253e011b748f0001011b7401a2240100010104fe8f1b748f0001011b7401096a0100010104fe8fbb348f2a3280
=Union_add_runs_outside#306b66d9 d2d3a933 4096 43af801b7484ec8c84000080
=Union_add_sorted#f992783d 18c4c55a 16384 0001801b7481a74c7f12167ef0807e00010100017e10dd80000179000180000080
=Union_add_to#96d6d171 5314cfcd 8192 0001801b7482eddc8100018010dd811e4d809c277e10dd8082517e00007e585b7500017e1b7480c6417eabc37e00017546ba7e0000012a327e
=Union_add_unseen_runs#92328026 8dffb9ad 16384 abc38000007c10dd7f585b0130fd7f
=Union_finish#69f20b26 ea867aa7 16384 10dd8000017f00017d1b748000027e00027ecdcb017d977e00027e00027cbb347e00017d10dd8030097d585b7b2a327d30fd7f
=Union_lacking_from#50d3e908 25d527ca 4096 0001801b748610dd85988c85f51b01cb10017c51015495011b7401cb10012e1601253e013e80011b7401cb10012e1601253e010001013e8085000177bb3485000080
=Union_make_run#805fe0b1 c33ec72d 16384 bb34801b749110dd91988c88cb1088c83201c93b888264910001801b7485a3b884bb3484bb3484a3b8800001800001801b74841df683000183bb34834e1580cb1080cb1080baff801b7401a0d001dbd301f2ca80daaf801b74910b989110dd8000017393a28086b9800001730001800001801b7491bb3491000080000001000001
=Union_merge#9c7b5601 6cb2cec5 16384 bb34801b74921b7492ed489210dd86988c7ef51b86cb10867c51015495861b7401cb10012e1601253e013e80861b7401cb10012e1601253e0100018610dd86988c01f51b86cb10867c51015495861b7401cb10012e1601253e013e80861b7401cb10012e1601253e01000186000286bb0101585b86b66786533492f12980
=Union_merge_all#e7c686fb 55855354 8192 1b7480f0808000010110dd800001800001010001801b7480f0807b00018010dd80585b7b000080
=Union_new#662371fe 00000000 16384 000080
=Union_sort_names#0fcb5ba0 a7828515 16384 585b801b748ea84e8e47fa0154c88e84867ffef78e25c18e000080
=Union_with_keys#29330be0 93f9cd58 8192 0001801b748d10dd8d988c88f51b8ccb108c7c510154958c1b7401cb10012e1601253e013e808c1b7401cb10012e1601253e0100018c1b748d0001011b7401a2240100010104fe8d1b748d0001011b7401096a0100010104fe8dbb348d000080
=base_of#316f2810 59304aae 4096 10dd80000001000080
=find_tag#67613e46 bbc53896 131072 0001801b749010dd9000007fbb349000007d
=mark_runs#2ef71f93 68e3f27b 4096 10dd80585b012a3280
@./core/source
=NameList_is_listed#b6bb6e32 a41a47ce 131072 cb10800001801b74850d4d84cb10847c510110dd843c3a8000017eeddc8400017efcdf80000001
=Source_add_forward#dab409ba 02e39e26 1048576 10dd80464680cb10807c51015495801b7401cb10012e1601253e013e80801b7401cb10012e1601253e018e528000017bcb107bc83201514c7b00017be5eb7b47fa0154c87d84867afef77be8d77b47fa0154c87b848601fef77bc93b7b55e280cb1080c83201d2608000017acb107ac83201c93b7a000080
=Source_add_star#5af2edf8 a60a4634 262144 10dd80464680cb10807c51015495801b7401cb10012e1601253e013e80801b7401cb10012e1601253e018e5280000180cb1080c83201514c80000180e5eb8047fa0154c882848680fef780e8d78047fa0154c880848601fef780c93b80cfb380
=Source_clear#04056f99 00000000 524288 000080
=Source_new#5f1e8470 00000000 4096 000080
@./core/spread
=Flow_new#c594a857 da9032a7 8192 c641801b7483ecbd8230fd80
=Network_fired_rules#ccd7d211 deee2b05 8192 585b801b748e10dd820000801b748ef0808e00018310dd8e6e578e00018ea3b8836e5783000170c93b83abc3830001810001800001831b7484761a8200016dbb3482585b83bb348300018e
@./core/stack
=Stack_close_cycle#23a6134f 68fd2f96 65536 d1a2800001805de06ef0806e00010100016e000080
=Stack_holds#b9d92f47 08354294 65536 909d801b748000018000017410dd80585b80000080
=Stack_is_next#7b0be10f 25dff842 524288 909d801b7480cad980475a801b748070f6800002801b746a77b46a00016a000080000001000001
=Stack_merge_from#1c4fc147 343387fb 65536 0001801b748154c8811b747ef0807e00010100017e000080
=Stack_new#56dface5 00000000 4096 000080
=Stack_pop_job#ca722d8b ae6b30e6 32768 1b7480f080801b748070f6805de001fc72011b7401f080010001010001011b748070f67100010100018000010110dd800000011b7480f0808000010110dd80909d80ae0880b78280000001000001000001
=Stack_push#bca1fe60 4e4f9c88 65536 cad9802a320130fd80
=Stack_size#c0d4dcd9 b735604d 1048576 6c3f80
=Stack_take_over#999b2635 0f6c62de 64 f7c3802a32015a3780cdcb801b748253348137767a000181cb1080000180585b010001801b748153347e37767a00017e0001801b748159617d0001801b74835334813776780001810001801b7483596182000080000001
=renumber#21b136b4 fac64d74 32768 0001801b74830001821b748810dd88a9fc82bb3488bb3482000080
@./module
=Module_declare#8d4ef378 03706487 4194304 00028000017ae5eb8047fa0154c880848671fef780f6ed803e8073000167419680cb1080c83201e12680cdcb80000180000080000001
=Module_new#c405d56e 4f99c18e 4096 2a3280
=Module_reexport_all#936a1991 4f99c18e 262144 2a3280
=Module_reexport_as#05393ee3 4f99c18e 1048576 2a3280
@./reexports
=Exports_count#248f794c 771a5515 524288 f29180
=Exports_has#cfdb8ec8 15be8576 1048576 514c80000080000001
=Exports_names#57a856c3 47ff23c0 4096 514c80000380585b01585b800002800001011b7401e78801bb0101585b013e8001377601000101000101000080000001000001
=Presence_cleanup#f5c1a685 f8ea1c00 4096 04ab80
=Presence_step#17002314 4f99c18e 4096 2a3280
=Shard_Evaluator_block#7cda0a1c 4f99c18e 16384 2a3280
=Shard_Evaluator_enter#17dde9ba 4f99c18e 4096 2a3280
=Shard_Evaluator_find#cb5ec4ab 4f99c18e 524288 2a3280
=Shard_Evaluator_find_solved#86658af5 4f99c18e 4096 2a3280
=Shard_Evaluator_has#e2e273aa 4f99c18e 1048576 2a3280
=Shard_Evaluator_keep_source#1a32ff9d 4f99c18e 65536 2a3280
=Shard_Evaluator_leave#fcb53651 4f99c18e 4096 2a3280
=Shard_Evaluator_names#7281330c 4f99c18e 4096 2a3280
=Shard_Evaluator_offer#eaacc705 4f99c18e 16384 2a3280
=Shard_Evaluator_publish_list#59e1c260 4f99c18e 524288 2a3280
=Shard_Evaluator_publish_set#17b7d99c 4f99c18e 32768 2a3280
=Shard_Evaluator_resume#80fdc16d 4f99c18e 1024 2a3280
=Shard_Evaluator_reveal_record#e97baf41 4f99c18e 32768 2a3280
=Shard_Evaluator_share_page#875b6ee3 4f99c18e 16384 2a3280
=Shard_Evaluator_visit#f005a4ca 4f99c18e 524288 2a3280
=Shard_block#0e978b8f 2cf0ee33 16384 a70480
=Shard_block#96cd241f 4f99c18e 16384 2a3280
=Shard_enter#0e978b8f 2cf0ee33 4096 a70480
=Shard_enter#305bea76 4f99c18e 4096 2a3280
=Shard_find#0e978b8f 2cf0ee33 524288 a70480
=Shard_find#67be6b97 226fa55c 524288 abc380000080000072
=Shard_find_solved#0e978b8f 2cf0ee33 4096 a70480
=Shard_find_solved#74726c07 226fa55c 4096 abc380000001000080
=Shard_has#0e978b8f 2cf0ee33 1048576 a70480
=Shard_has#8364efcd 9053e837 1048576 3e80802a3280000001
=Shard_keep_source#0e978b8f 2cf0ee33 65536 a70480
=Shard_keep_source#272ce33d 4f99c18e 65536 2a3280
=Shard_leave#0e978b8f 2cf0ee33 4096 a70480
=Shard_leave#324ef17e 4f99c18e 4096 2a3280
=Shard_names#0e978b8f 2cf0ee33 4096 a70480
=Shard_names#79f76fbb 9053e837 4096 3e80802a3280000001
=Shard_offer#0e978b8f 2cf0ee33 16384 a70480
=Shard_offer#36cf62ba 4f99c18e 16384 2a3280
=Shard_publish_list#0e978b8f 2cf0ee33 524288 a70480
=Shard_publish_list#693e2881 4f99c18e 524288 2a3280
=Shard_publish_set#0e978b8f 2cf0ee33 32768 a70480
=Shard_publish_set#7a3ba4ec 4f99c18e 32768 2a3280
=Shard_resume#0e978b8f 2cf0ee33 1024 a70480
=Shard_resume#d68f3b50 4f99c18e 1024 2a3280
=Shard_reveal_record#0e978b8f 2cf0ee33 32768 a70480
=Shard_reveal_record#ad63c4f2 3cdb5bed 32768 909d801b7480000280a3b8803dd3809f8c83cad9800000802a320146ba8200016dbb34820001822a32012a3201
=Shard_share_page#0e978b8f 2cf0ee33 16384 a70480
=Shard_share_page#dce7b1b7 4f99c18e 16384 2a3280
=Shard_visit#0e978b8f 2cf0ee33 524288 a70480
=Shard_visit#b38b51a5 62aef67a 524288 30fd80
=Worker_announce#f9ff9919 e26a9a30 128 0001801b7480127e770001800002801b7477f0807700010100017730fd80
=Worker_block#05092182 18a4a890 16384 60d7806d2d7dcb107d7c510154957d1b7401cb10012e1601253e013e807d1b7401cb10012e1601253e0100017d988c7e10dd01000101000101000101abc38010dd712a320110dd8010dd71249d7100000110dd8010dd013e800100010100010100010100010100000110dd8000007410dd8000008010dd77000077000001000001
=Worker_choose#6213dd1a 8e4d3160 524288 1b7480127e5f00018000028000005fabc3802a32761b7480f080801b748070f6805de080fc72801b747af0807a00010100017a1b747870f67300017300017800010110dd80d8a480cb10807c51015495801b7401cb10012e1601253e013e80801b7401cb10012e1601253e0141b08076a4790001795de068f0806800010100016800017910dd7f3e807a25e57910dd7f000273000073585b6a00017900007b10dd7f00007f10dd012a320110dd012a3201000001000078
=Worker_choose_goal#b609f6fd 94c5cd4d 16384 10dd801b747ff0807e00007b00017dde907f00027b1b746ff0806f00010100016fbb347b00017b00027e00007ebb346f00007b00007b2a32012a3201000001
=Worker_confirm#9421c0c6 4b3f7566 256 0005806d2d7fcb107f7c510154957f1b7401cb10012e1601253e013e807f1b7401cb10012e1601253e0100017f988c7c10dd01000101000101000101abc380000180e5eb8047fa0154c88184867cfef780e8d78047fa0154c880848601fef780242180585b80000080000001
=Worker_follow_lead#c724bffe b45cc483 16384 0005806d2d01cb10017c51015495011b7401cb10012e1601253e013e80011b7401cb10012e1601253e01000101988c0110dd800001800001010001801464800000800000782a32012a3201000001000001
=Worker_new#70fb0ae9 62aef67a 4096 30fd80
=Worker_next_claim#7ca3acc1 4f99c18e 524288 2a3280
=Worker_offer#971d55c6 447396a3 16384 de8c80
=Worker_resume#eddc096a 43718968 1024 abc38000007e10dd7e10dd7e00007e10dd7810dd781b7471127e6b000171000271585b7100007110dd7810dd7800007610dd7610dd76dbd3761b74762273010001761b747836e3762a3276000001
=Worker_reveal_next#c554fe6f 9a6bb4c9 32768 1b7480f0808000010110dd80599b8000017010dd8000027b00006f00007b00007f000001
=Worker_solve#2d990017 4770be8b 32768 825180585b7f00017cabc3809f8c7f00006b00007fdbd37c1b747f22737e00017c1b748116ec81cb1081c8320127898100007c
=Worker_stage_next#e11adb47 00a872ca 32768 1b7480f0808000010110dd80abc38000007b00007f000001
=Worker_start_job#c8b5ff8a 996c3b68 65536 bb07806d2d80cb10807c51015495801b7401cb10012e1601253e013e80801b7401cb10012e1601253e01000180988c7810dd6e00016e00010100016e95658000007d00007f000001
=Worker_visit_path#f3468ad4 7b7042d2 32768 abc380000180e5eb8047fa0154c88184867efef780e8d78047fa0154c880848601fef780626580
=exports_of#171d5490 222df958 4096 abc380000078abc380abc380000080000001000001
=exports_of#e130ab58 222df958 524288 abc380000080abc301abc301000001000001000001
=find_settled#616e0c7d dba7aa2e 4096 514c800002013e8001000001000001000080
=gather_pages#8f716d12 51784243 32768 0001801b74830001821b748810dd8810dd8710dd878fe67ef08087bb3488bb3482000080
=merge_large_sets#ca12693a fc077662 32768 1216800000800001011b7401bb3401fd09010000011ec901
=publish#d99d7997 636d7372 65536 000380baeb7ebaeb7e000001
=settle#9142b263 c5e0febc 4096 300980abc301000101000101585b01585b8000059141308e585b88bb018d00028e60d78e6d2d8ecb108e7c510154958e1b7401cb10012e1601253e013e808e1b7401cb10012e1601253e0100018e988c8010dd7c00017c00010100017c75c28e2a320110dd8e1b748d514c8d76a48d00018d5de001f0800100010100010100018d00017b00028d00010100018d4f398800018e0000012a32013e807a2a3201413086585b80bb0186000286585b862a32012a3280000f8f585b8f585b84585b6f585b85585b01585b87585b87585b76585b843e807800017800016c585b7200018f000191000001000001
=settled_exports_of#d4bc770c 4da8f662 524288 abc380000180e5eb8047fa0154c882848680fef780e8d78047fa0154c880848601fef780242180000180abc372000101000080000072
