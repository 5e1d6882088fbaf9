@./bench/monorepo
=Generator_add_file#cb651024 5604c26d 262144 c641801b74863e8085abe47f585b85bb3485988c801b7486bb348575c2803e8077000175585b75585b771b74803e8080ba8a7775c28000017f16ba7d1b748122738000017d1b748237768200017d000080
=Generator_add_package#0eebcfe2 f8d62f4b 2048 0001801b74853248841b748d21e48dc64184cb10803e808043af7c30fd80
=Generator_file_of#eb6f471d 1069d3de 262144 655f80
=Generator_index_of#08b68b66 4f99c18e 16384 2a3280
=Generator_likely_name#9ed402f5 45730918 262144 abc3800001808d26800001801a118010dd800001800001770000802a3276000001
=Generator_new_name#d9f426da 4a4b64e3 1048576 10dd8000010143af801feb80
=Generator_path_of#8058c13f 17cd58b8 262144 6783802a3201000080
=Generator_pick#180961af 4a2c2457 4194304 6f9480
=Generator_queries#3b8a6af5 b4d68604 1 43af801b74a5f708a5000080
=Generator_reexport_from#1e28380c f7ab4e2a 16384 3e808000007e30fd7e
=Generator_sample_of#5b0cedb9 c10b80e0 262144 4bdd80
=Generator_tangle_group#8c679257 9955ae83 1 fb6f801b748b00018b1b749000018f1b74993e8099b9f997000197988c97bb3499bb348fbb348b000080
=Monorepo_load#7c21a351 312671e4 524288 abc3800001801b7487000487585b86585b7f585b82bb3487000001000080000001
=Monorepo_new#30e70597 460b7fa1 1 0aa3801b748fc6418f0001801b7497c641975d20801b7497c64197000080
@./core/board
=Board_block#329f259e 5809b45e 16384 abc38000018000010110dd8010dd80abc380000001abc38000017b00017f3e8080abc37a00007a000001abc380abc38000018010dd8010dd7f00017f00017710dd80585b7f000280abc37f00017f10dd7f00017f00010110dd7f585b7f00027f00027fabc37e00017eabc37e000001abc37f00017fabc37f00017f8d267f04ab7fabc3780001788d26780001788d26780001788d2678585b73000177000078abc37a00017aabc37a00017a742b7ad46d743f527a2a32012a3201
=Board_break_cycle#6303a9e3 33584ed7 256 0001801b7483abc3820001829e658210dd820001820001828e5282000101bb348210dd802a32800001011b7401abc30100010110df01000001
=Board_call_up_helper#f3bd823b 9e0785cf 32768 000180abc380000180447980f0807400018010dd80abc37400027410dd7200017200010110dd72585b72000172000173000274abc372000172000072000080
=Board_drop_offers#daedb99b 22515b8b 16384 abc380585b80000080
=Board_end_waits#94edeec2 af4b7c93 4096 abc380abc380000180585b801b7481abc37e10dd7e00017900017d10dd7e3e8079000279000179000179bb347e0000802a3201
=Board_enter#3c1f9c0f ddc0d5c0 4096 abc380585b80000080
=Board_find_cycle#9f3a9646 d45aca82 1024 0001801b7482abc382000182174f821b7481e0347c0001800002813e807c00007610dd813e808100007cbb348000000100007f000001
=Board_find_lead#5b20f7f9 0bacf3c3 8192 1030801b7481abc3810001818d2681000080abc37dcb107d3e807c000076bb347c000077000071
=Board_give#5b8d20c9 fcb9e744 256 abc38000018000010110dd8010dd80abc38010dd8000018000010110dd80253e80000280abc380abc38000018010dd80e12680cb108000018000010110dd80c93b8000010110dd800001801b74878251873e807243af01c16087abc380000180dc0d802a32010000010000012a3201
=Board_hand_over#22f55a18 29bac18d 256 dee280bb348000010110dd800001801b7483abc3820001828d268200018290418210dd800001010001801b748200028010dd800001807d970110dd80000101000280cdcb017d978000018000028000027c00017fbb348000018010dd80abc380000180988c801b74833e8082abc380000180988c80bb348210dd80f0807cf0807fabc380000180ce7f800000012a3201
=Board_is_asleep#fd4f3780 28170a05 2048 abc3800000802a3201
=Board_is_surely_not_behind#edc7e7c8 cb5d2dd5 256 585b801b74808d2680000180988c801b748102138000008000017c1b747cabc30100020110dd0100010100010110dd01585b01000101000101000201000101bb3401c6417c46ba792f4f79bb3401000001
=Board_leave#d2a12458 267e1f68 4096 abc380abc380000180abc301000101abc3013e8001585b01000101fd098000008004ab01000001
=Board_note_goal#56918c90 748171aa 8192 10dd80585b7a585b801b7480c64101000080
=Board_offer#6a447971 7f054c0a 16384 abc38000018000010110dd8010dd80abc380000180121680f080800001012a32802a3201
=Board_queued_at#5d8ecc43 65da64c5 8192 abc380909d801b74800001721b7472abc30100020110dd0100010100010110dd01585b01000101000101000201abc301000101253e01000101000201000101bb3401000072000080000001
=Board_resume#119afa45 08740efe 2048 3e808000007e10dd7e00017eabc3010001018d26013e8001585b01000101abc37e000001abc37e00017e8d267e00017e9e657e00007a10dd7dabc37a10dd7a00017a00010110dd7a253e7a00027a00007aabc37c00017c8d267c00017cf84c7c00006f00007c
=Board_wake_helper#6c1b1fbe 22515b8b 32768 abc380585b72000080
=Board_wake_waiters#5ae05683 30ee5a9c 256 585b801b7482c64180000080
=Desk_confirmed_wait#11d07f34 c67f89f8 16384 10dd8000018000017710dd8010dd80000080000077
=Desk_drop_offers#c7f1f22f a3527d55 32768 0001801b748170f6811b747ff0807f00010100017f000080
=Desk_remove_waiters#df2aa694 3cd5e557 4096 2afd801b7482bb3480000080
=Desk_take_lead#d9080a57 4216b311 16384 0001801b74845334843776820001840364801b7480f8f07fcb107f7c510154957f1b7401cb10012e1601253e013e807f1b7401cb10012e1601253e0110dd7f00017870f67fcdcb7f00007f00000100007c
@./core/catalog
=Catalog_link#9a4035ce a99fd34f 65536 9de3801b7486a3b885f733850001801b7486a3b88500007b0d4d85cb10857c51015495851b7401cb10012e1601253e013e80851b7401cb10012e1601253e0110dd85000185abc301988c0100010110dd85000001c6418500007f
@./core/links
=Links_add#8de97fc0 efa4bfb2 524288 10dd800001751b74801b7480bb347cbb348028da76585b6f00017570f680ebe5801b748710dd86000179bb348600018010dd803e8079ba8a79000079000080000001
=doubled#ad3b6c09 135f6003 1024 95b8801b748cd0298c1b7494872093000191bb3493bb348c000080
@./core/module_table
=Entry_settle#fc10e6bf 00000000 65536 000080
=Exported_has_default#985b3306 fe233303 4096 000380000001000080000001
=Handle_id#75833d7a ca6fcd61 65536 fb1c80
=Handle_place#15ce1837 00000000 65536 000080
=ModuleTable_find#00fc6b31 0fe8e81e 524288 909d801b74805283809e0e8000018010dd8000016520c18010dd8210dd8210dd8040397baf207fc93b7f000101c93b7f1b7483735f820d4d7fcb107f7c510154957f1b7401cb10012e1601253e013e807f1b7401cb10012e1601253e0100017f0002800001801b7480af207fc93b7f0001012ae77fcb107f7c5101ec3d7fcb107f7c51012b9c7fcb107f7c5101cb107fb7827f00000110dd7b000073d2607b10dd7b00007b00000100006546ba80000168bb3480000180
=ModuleTable_find_solved#b2453779 60cf72bd 4096 10dd8000017320c18010dd8310dd8210dd72403972af2001c93b01000101c93b011b7401735f010d4d01cb10017c51015495011b7401cb10012e1601253e013e80011b7401cb10012e1601253e0100010100027200018010dd800000801b7472af2001c93b010001012ae701cb10017c5101ec3d01cb10017c51012b9c01cb10017c5101cb1001b78201000001cad97200020100010100010100000100007246ba82000170bb3482000182
=ModuleTable_grow_slots#d5d5e386 e81c9dcb 2048 4cb0801b749210dd9220c19110dd92000191bb349246ba8d00017abb348d00018d000080
=ModuleTable_has#f72a33d3 5dc09588 1048576 0003802a32800002790000762a3278000001
=ModuleTable_keep_source#1fba2cf9 a7febebe 65536 909d801b7480000280747980000101000280253e800001010002803f5280000001
=ModuleTable_names#b6cffdc0 b4fb756f 4096 0003802a3201000080000001
=ModuleTable_prefetch#b73076f9 af648061 524288 d7ff80
=ModuleTable_publish_leaf#e649c53d 758d7c2a 524288 909d801b7480000280747980000101000280253e800001010002803dd3809f8c83d8a380585b0152b580cb1080c83201c93b80cb1080c83201c93b80cb1080c83201528380725d6ab5bd80ed308000010100008000000146ba8200016fbb3482000182000001
=ModuleTable_publish_list#828d12a2 4baa3d1a 32768 909d801b7480000280747980000101000280253e80000101000280909d80585b0152b580cb1080c83201c93b80cb1080c83201c93b80cb1080c832014bd480585b7f00017d000080000001
=ModuleTable_publish_set#20904173 20753f81 32768 909d801b7480000280747980000101000280253e80000101000280def780585b7a000180000080000001
=ModuleTable_reveal_answer#6d54d227 e9f706eb 32768 909d801b7480000280747980000101000280253e80000101000280cad9802a32012a3280000001
=ModuleTable_share_page#bc77208b 206093ad 16384 1c1080
=ModuleTable_visit#ad7ad9e7 f01fa24b 524288 87c680585b6f20c1809e658310dd8310dd7c40397caf2072c93b65000172c93b721b7476735f750d4d72cb10727c51015495721b7401cb10012e1601253e013e80721b7401cb10012e1601253e0100017200027c10dd8010dd7f2a32012acb7f00017f00010110dd7f909d7f2a32011b747ff0807f00017a10dd7f00017fc93b7acad97f00017accc07f2a32011b7480af2072c93b650001722ae772cb10727c5101ec3d72cb10727c51012b9c72cb10727c5101cb1072794972ed3072000101000072000001000001d2608010dd79000379ed307600017800007900000110dd8010dd7a585b0100027a00007a10dd7f10dd0110dd0100010100010110dd0100000100000100007f46ba8200016fbb3482000182
=ModuleTable_watch#17180abd e595cf92 4096 10dd8000010120c18010dd8410dd8410dd80403980af2001c93b01000101c93b011b7401735f010d4d01cb10017c51015495011b7401cb10012e1601253e013e80011b7401cb10012e1601253e0100010100028000018010dd80d260803f528000006846ba8300016cbb3483000183
@./core/name_sort
=sorted_by_comparing#64de700b 67b62ebb 2048 0001801b748257257fabc38000017f00017d1b747ff09b7d1b747d000101bb347dbb347d00017d000080
=sorted_distinct#2ac99741 533194b3 16384 1b74801b74802a327a75d9801b748e27898e0001801b748e27898e00018010dd840001801b748da3b88dbb348d10dd8000017ebb347d1b748b4eae8b00017d00008012ea831b749002d58f0001011b7401a2240100010104fe8f38878f7e3483f13e831b74909a678f73b38fc1778fc93b8e972f8fcb1083000183585b01a6ff83000001
@./core/packed_source
=pack#e02c3b4f c0bdbb46 65536 6a7480cdcb80cb1080c83201c93b801b74850d4d84cb10847c51015495841b7401cb10012e1601253e013e80841b7401cb10012e1601253e0110dd84abc381b56e80cdcb80cb1082c83280c93b8000000195b884cb1084c83201c93b84bb34840001801b74860d4d86cb10867c51015495861b7401cb10012e1601253e013e80861b7401cb10012e1601253e01585b86cb1086c832011f27861b7401cb10012e1601253e01000186cb1086c83201c93b861b74895f7b89000185bb348800018210dd86000185000182afca86cb1086c83201c93b861b74893e2188cb1088c83201c09288cb10887c51015495881b7401cb10012e1601253e013e80881b7401cb10012e1601253e0110dd88abc388b56e87cdcb87cb1089c83287c93b8700000195b883cb1083c83201c93b830002880d4d82cb10827c51015495821b7401cb10012e1601253e013e80821b7401cb10012e1601253e0110dd82abc382b56e82cdcb82cb1084c83281c93b8200000195b87ccb107cc83201c93b7c000182bb3488bb3486000080000001
=shared_size#5ff90dba 59fde249 524288 10308093a28410dd84bb34831b748510dd85bb34842a3280
@./core/path_index
=PathIndex_add#667a02cd e3912a7a 1024 55f580585b75000080
=PathIndex_remove#8e314e3b 768073fc 4096 abc3800001711b7473abc371abc371585b71000171bb3471000071000080
@./core/records
=Records_has#c57c4d81 b5fe57c0 1048576 00028000007daf207fc93b7f00016800017f1b74840d4d83cb10837c510110dd833c3a7f00017deddc8300017dfcdf7f
=Records_seal_page#a36f69d8 52a0584b 16384 10dd802a3201000080
=Records_share_page#d6bdb10e 31a21cae 16384 10dd80585b80cb10801b74800000802a3201
@./core/solver
=Job_add_own_names#51f3682c 99fc7dd6 32768 324c801b74830d4d81cb10817c51015495811b7401cb10012e1601253e013e80811b7401cb10012e1601253e01000281000101000181bb34810001801b748a0d4d8acb108a7c510154958a1b7401cb10012e1601253e013e808a1b7401cb10012e1601253e016e578a10dd890002899e6589585b8900028900018410dd890d4d89cb10897c51015495891b7401cb10012e1601253e013e80891b7401cb10012e1601253e018e52890001701b74740d4d74cb10747c510110dd743c3a71000170eddc73000101000170f0808910dd8910dd8910dd8900017e0001891b748b5eff89cb10897c51015495891b7401cb10012e1601253e013e80891b7401cb10012e1601253e01bb34890001893e80850d4d84cb10847c51015495841b7401cb10012e1601253e013e80841b7401cb10012e1601253e0100028400010100018400018400018500018abb348a000080
=Job_add_said_facts#d382232d 27ca45f8 32768 911d801b74820d4d81cb10817c51015495811b7401cb10012e1601253e013e80811b7401cb10012e1601253e01abc381000175bb34810001801b74880d4d88cb10887c51015495881b7401cb10012e1601253e013e80881b7401cb10012e1601253e01abc3883e8079000178000179bb3488000080
=Job_add_starred_facts#e6574eef 4c872fae 32768 4039801b7486000286016985a3118443af7b000185000001bb3486000080
=Job_build_answers#54c91926 6fdf17df 8192 0001801b74849e23840001801b7485572585000080
=Job_first_facts#129fce02 a015131a 8192 43af801b7486e7ec85000080
=Job_follow_forwards#6114d74d f75d2f0e 8192 abc38000007c39687f
=Job_is_alone#a8c48334 52a0584b 32768 10dd802a327f00007c
=Job_is_supplied#db485de9 2c14ff1b 262144 0d4d80cb10807c51015495801b7401cb10012e1601253e013e80801b7401cb10012e1601253e016e578000017e10dd7e00017900027f00007e10dd7e988c731b74740d4d74cb10747c510110dd743c3a73000173eddc71000101fcdf7310dd7e2a327910dd7d00007d000001
=Job_list_of#75dce387 8d99b598 32768 4039801b74823e808000017fbb34800001801b74820d4d80cb10807c51015495801b7401cb10012e1601253e013e80801b7401cb10012e1601253e01000280000101e5eb8047fa0154c880848671fef780f6ed803e8075000167419680cb1080c83201e12680cdcb80000180bb3480000001000080
=Job_names_of_group#1621b79d 084f8326 65536 10dd80dbb580909d7f1b747f00017c00017d30207f00017d1b74805dd17fcb107d8e3f7d00010100017d1b7480e6607f1b747f00017e000179d7827f1b74860002860169859e658510dd8500016f0001851b748b5eff8acb108a7c510154958a1b7401cb10012e1601253e013e808a1b7401cb10012e1601253e01bb348a00018510dd7b1b740100017b00017bb7c17f1b747f00037d43af7b00017b00017d00000100017f000185000001bb3486bb347fdbab7d000001
=Job_rules_for#972b6a49 3567bff1 8192 585b801b74837f6982cb10827c51015495821b7401cb10012e1601253e013e80821b7401cb10012e1601253e01abc382000101403982bb34820001801b74837f6982cb10827c51015495821b7401cb10012e1601253e013e80821b7401cb10012e1601253e01c64182000080
=Job_solve#3cca90a0 a39bd544 32768 3e80802a327f30fd7c
=Job_solve_alone#7c83c2d9 f8ea1c00 32768 04ab80
=Job_solve_groups#1581baa5 62aef67a 8192 30fd80
=Job_split_forwards#ca98c58d 599e2044 8192 585b801b74850001851b748d6e578d7f6986cb10867c51015495861b7401cb10012e1601253e013e80861b7401cb10012e1601253e013e8086000186fc7281000186bb348dbb3485000080
=Job_star_groups#2bcf3a2c 62aef67a 8192 30fd80
=Job_star_importers#037270c3 92574eb1 8192 585b801b74860001851b748c00028b9e658a6b3385b17683bb348bbb3485000080
=Member_large_sets#6f003291 c5be4cb1 32768 0001801b748510dd85cb1080174f7c000101000180bb3485000080
=Progress_none_yet#d764fab7 00000000 32768 000080
=SetFacts_add_facts#6235d1f7 5828243f 8192 3e8080abc38043af80abc380000180988c801b7481bb347d000080000067
=Wanted_add#a93dcf8d b3c229a1 16384 000280000001abc380000077e5eb8047fa0154c880848671fef780c6a980
=Wanted_add_facts#ffc70b9a 67f1d27e 262144 0001801b74860d4d85cb10857c51015495851b7401cb10012e1601253e013e80851b7401cb10012e1601253e01e5eb8547fa0154c885848676fef785217d85000185abc37800017700017600017810dd85000177bb3485000080
=Wanted_fact_about#47f4a36c 4ce27f1c 524288 000280000001e5eb8047fa0154c880848671fef780217d80000180abc37300017100017000017310dd80321171000080
=Wanted_new#f8f94bb8 019d6292 8192 dc9a80
=Wanted_numbers_in#10b21b15 7c82a7f4 8192 28da80585b6e1b7481e5eb8147fa0154c881848672fef781217d81000181abc37800017700017400017810dd81000177bb348100016e585b801b74833e808200017dbb3482000180000080
=add_list#4068db2d a78f2313 32768 0001801b74840d4d84cb10847c51015495841b7401cb10012e1601253e013e80841b7401cb10012e1601253e01bb3484000080
=expected_names#3f524d03 ce455d66 32768 0001801b748810dd88000187000181eddc8834a280b78280000001
=is_short#3c267201 88f3a216 65536 93a2802a327f00007b
=plainly_declares#79467bac e14c8b8d 65536 00028000007a2a3280
=with_fired#04553c4b 54aaf3c8 8192 0001801b7483174f82403982bb3482000080
@./core/sorted_set
=Run_has#c43f3368 e30a8f0f 131072 e5eb8047fa0154c880848671fef780baeb80
=Run_has_tagged#6cb9049e 1c804862 131072 585b8054c881b1337dcb107d7c510154957d1b7401cb10012e1601253e013e807d1b7401cb10012e1601253e0100027dbb0101585b7d00027d00017dabc38048477fcb107f7c510154957f1b7401cb10012e1601253e013e807f1b7401cb10012e1601253e0100027f00007f3f7e7110dd7d2a326f00007d
=Run_list#bd3d5e87 7922c161 4096 0001801b74946d5e94cb10947c51015495941b7401cb10012e1601253e013e80941b7401cb10012e1601253e01bb349410dd8030fd01000080
=Run_quick_position_of#af9894db 68ba34ae 1048576 1b7480000075e5eb8047fa7a54c880848671fef780514c80e3a580cb10807c51015495801b7401cb10012e1601253e013e80801b7401cb10012e1601253e0100028000008000006f00007a
=Union_add_run#85ba1c5d 0c0dd30d 16384 1d61801b7484bb34830001801b748f8b2e8fcb108f7c510154958f1b7401cb10012e1601253e013e808f1b7401cb10012e1601253e011b748f0001011b7401a2240100010104fe8f1b748f0001011b7401096a0100010104fe8fbb348f2a3280
=Union_add_runs_outside#306b66d9 d2d3a933 4096 43af801b7484ec8c84000080
=Union_add_sorted#f992783d 18c4c55a 16384 0001801b7481a74c7f12167ef0807e00010100017e10dd80000179000180000080
=Union_add_to#96d6d171 5314cfcd 8192 0001801b7482eddc8100018010dd811e4d809c277e10dd8082517e00007e585b7500017e1b7480c6417eabc37e00017546ba7e0000012a327e
=Union_add_unseen_runs#92328026 8dffb9ad 16384 abc38000007c10dd7f585b0130fd7f
=Union_finish#69f20b26 ea867aa7 16384 10dd8000017f00017d1b748000027e00027ecdcb017d977e00027e00027cbb347e00017d10dd8030097d585b7b2a327d30fd7f
=Union_lacking_from#50d3e908 25d527ca 4096 0001801b748610dd85988c85f51b01cb10017c51015495011b7401cb10012e1601253e013e80011b7401cb10012e1601253e010001013e8085000177bb3485000080
=Union_make_run#805fe0b1 c33ec72d 16384 bb34801b749110dd91988c88cb1088c83201c93b888264910001801b7485a3b884bb3484bb3484a3b8800001800001801b74841df683000183bb34834e1580cb1080cb1080baff801b7401a0d001dbd301f2ca80daaf801b74910b989110dd8000017393a28086b9800001730001800001801b7491bb3491000080000001000001
=Union_merge#9c7b5601 6cb2cec5 16384 bb34801b74921b7492ed489210dd86988c7ef51b86cb10867c51015495861b7401cb10012e1601253e013e80861b7401cb10012e1601253e0100018610dd86988c01f51b86cb10867c51015495861b7401cb10012e1601253e013e80861b7401cb10012e1601253e01000186000286bb0101585b86b66786533492f12980
=Union_merge_all#e7c686fb 55855354 8192 1b7480f0808000010110dd800001800001010001801b7480f0807b00018010dd80585b7b000080
=Union_new#662371fe 00000000 16384 000080
=Union_sort_names#0fcb5ba0 a7828515 16384 585b801b748ea84e8e47fa0154c88e84867ffef78e25c18e000080
=Union_with_keys#29330be0 93f9cd58 8192 0001801b748d10dd8d988c88f51b8ccb108c7c510154958c1b7401cb10012e1601253e013e808c1b7401cb10012e1601253e0100018c1b748d0001011b7401a2240100010104fe8d1b748d0001011b7401096a0100010104fe8dbb348d000080
=base_of#316f2810 59304aae 4096 10dd80000001000080
=find_tag#67613e46 bbc53896 1048576 0001801b748f10dd8f000080bb348f00007a
=mark_runs#2ef71f93 68e3f27b 4096 10dd80585b012a3280
@./core/source
=NameList_is_listed#b6bb6e32 a41a47ce 131072 cb10800001801b74850d4d84cb10847c510110dd843c3a8000017eeddc8400017efcdf80000001
=Source_add_forward#dab409ba 02e39e26 1048576 10dd80464680cb10807c51015495801b7401cb10012e1601253e013e80801b7401cb10012e1601253e018e528000017bcb107bc83201514c7b00017be5eb7b47fa0154c87d84867afef77be8d77b47fa0154c87b848601fef77bc93b7b55e280cb1080c83201d2608000017acb107ac83201c93b7a000080
=Source_add_star#5af2edf8 a60a4634 262144 10dd80464680cb10807c51015495801b7401cb10012e1601253e013e80801b7401cb10012e1601253e018e5280000180cb1080c83201514c80000180e5eb8047fa0154c882848680fef780e8d78047fa0154c880848601fef780c93b80cfb380
=Source_clear#04056f99 00000000 524288 000080
=Source_new#5f1e8470 00000000 4096 000080
@./core/spread
=Flow_new#c594a857 da9032a7 8192 c641801b7483ecbd8230fd80
=Network_fired_rules#ccd7d211 deee2b05 8192 585b801b748e10dd820000801b748ef0808e00018310dd8e6e578e00018ea3b8836e5783000170c93b83abc3830001810001800001831b7484761a8200016dbb3482585b83bb348300018e
@./core/stack
=Stack_close_cycle#23a6134f 68fd2f96 65536 d1a2800001805de078f08078000101000178000080
=Stack_defer#a4c306dc aa687522 4096 3f5280
=Stack_holds#b9d92f47 08354294 65536 909d801b748000018000017710dd80585b80000080
=Stack_is_next#7b0be10f 25dff842 524288 909d801b7480cad980475a801b748070f6800002801b747277b472000172000080000001000001
=Stack_job_start#10c3a748 057c1119 512 0001801b74848ea283377683000183901080
=Stack_merge_from#1c4fc147 343387fb 65536 0001801b748154c8811b747ef0807e00010100017e000080
=Stack_new#56dface5 00000000 4096 000080
=Stack_pop_job#ca722d8b ae6b30e6 32768 1b7480f080801b748070f6805de001fc72011b7401f080010001010001011b748070f67200010100018000010110dd800000011b7480f0808000010110dd80909d80ae0880b78280000001000001000001
=Stack_push#bca1fe60 4e4f9c88 65536 cad9802a320130fd80
=Stack_size#c0d4dcd9 b735604d 1048576 6c3f80
=Stack_take_over#999b2635 0f6c62de 512 f7c3802a32015a3780cdcb801b7484533483377682000183cb1080000180585b010001801b74825334813776800001810001801b748259617f0001801b74855334843776810001840001801b7487596186000080000001
=renumber#21b136b4 fac64d74 32768 0001801b74830001821b748810dd88a9fc82bb3488bb3482000080
@./module
=Module_declare#8d4ef378 03706487 4194304 00028000017ae5eb8047fa0154c880848671fef780f6ed803e8073000167419680cb1080c83201e12680cdcb80000180000080000001
=Module_new#c405d56e 4f99c18e 4096 2a3280
=Module_reexport_all#936a1991 4f99c18e 262144 2a3280
=Module_reexport_as#05393ee3 4f99c18e 1048576 2a3280
@./reexports
=Exports_count#248f794c 9e540f80 524288 000380f29180f29179000001
=Exports_has#cfdb8ec8 15be8576 1048576 514c80000080000001
=Exports_names#57a856c3 74541bc3 4096 514c80000380585b01585b803e80800001011b7401e78801bb0101585b013e8001377601000101000101000080000001000001
=Presence_cleanup#f5c1a685 f8ea1c00 4096 04ab80
=Presence_step#17002314 4f99c18e 4096 2a3280
=Shard_Evaluator_block#7cda0a1c 4f99c18e 16384 2a3280
=Shard_Evaluator_drop_offers#31b7c600 4f99c18e 16384 2a3280
=Shard_Evaluator_enter#17dde9ba 4f99c18e 4096 2a3280
=Shard_Evaluator_find#cb5ec4ab 4f99c18e 524288 2a3280
=Shard_Evaluator_find_solved#86658af5 4f99c18e 4096 2a3280
=Shard_Evaluator_has#e2e273aa 4f99c18e 1048576 2a3280
=Shard_Evaluator_holder_of#95518261 4f99c18e 65536 2a3280
=Shard_Evaluator_is_outdated#1b162bb5 4f99c18e 65536 2a3280
=Shard_Evaluator_keep_source#1a32ff9d 4f99c18e 65536 2a3280
=Shard_Evaluator_leave#fcb53651 4f99c18e 4096 2a3280
=Shard_Evaluator_link#f221e534 4f99c18e 65536 2a3280
=Shard_Evaluator_names#7281330c 4f99c18e 4096 2a3280
=Shard_Evaluator_offer#eaacc705 4f99c18e 16384 2a3280
=Shard_Evaluator_publish_leaf#fd2d617b 4f99c18e 524288 2a3280
=Shard_Evaluator_publish_list#59e1c260 4f99c18e 32768 2a3280
=Shard_Evaluator_publish_set#17b7d99c 4f99c18e 32768 2a3280
=Shard_Evaluator_resume#80fdc16d 4f99c18e 2048 2a3280
=Shard_Evaluator_reveal_answer#b4bd836a 4f99c18e 32768 2a3280
=Shard_Evaluator_share_page#875b6ee3 4f99c18e 16384 2a3280
=Shard_Evaluator_visit#f005a4ca 4f99c18e 524288 2a3280
=Shard_Evaluator_watch#6e52dcf5 4f99c18e 4096 2a3280
=Shard_block#0e978b8f 2cf0ee33 16384 a70480
=Shard_block#96cd241f 4f99c18e 16384 2a3280
=Shard_drop_offers#0e978b8f 2cf0ee33 16384 a70480
=Shard_drop_offers#276bd73a 4f99c18e 16384 2a3280
=Shard_enter#0e978b8f 2cf0ee33 4096 a70480
=Shard_enter#305bea76 4f99c18e 4096 2a3280
=Shard_find#0e978b8f 2cf0ee33 524288 a70480
=Shard_find#67be6b97 226fa55c 524288 abc380000080000073
=Shard_find_solved#0e978b8f 2cf0ee33 4096 a70480
=Shard_find_solved#74726c07 226fa55c 4096 abc380000001000080
=Shard_has#0e978b8f 2cf0ee33 1048576 a70480
=Shard_has#8364efcd 9053e837 1048576 3e80802a3280000001
=Shard_holder_of#0e978b8f 2cf0ee33 65536 a70480
=Shard_holder_of#8ba72c47 1c86e639 65536 10dd80000180abc301988c01000101000080
=Shard_is_outdated#0e978b8f 2cf0ee33 65536 a70480
=Shard_is_outdated#cabe76d7 2f671a1d 65536 1a7080
=Shard_keep_source#0e978b8f 2cf0ee33 65536 a70480
=Shard_keep_source#272ce33d 4f99c18e 65536 2a3280
=Shard_leave#0e978b8f 2cf0ee33 4096 a70480
=Shard_leave#324ef17e 4f99c18e 4096 2a3280
=Shard_link#0e978b8f 2cf0ee33 65536 a70480
=Shard_link#ef8d7006 4f99c18e 65536 2a3280
=Shard_names#0e978b8f 2cf0ee33 4096 a70480
=Shard_names#79f76fbb 9053e837 4096 3e80802a3280000001
=Shard_offer#0e978b8f 2cf0ee33 16384 a70480
=Shard_offer#36cf62ba 4f99c18e 16384 2a3280
=Shard_publish_leaf#0e978b8f 2cf0ee33 524288 a70480
=Shard_publish_leaf#b5fb13d0 4f99c18e 524288 2a3280
=Shard_publish_list#0e978b8f 2cf0ee33 32768 a70480
=Shard_publish_list#693e2881 4f99c18e 32768 2a3280
=Shard_publish_set#0e978b8f 2cf0ee33 32768 a70480
=Shard_publish_set#7a3ba4ec 4f99c18e 32768 2a3280
=Shard_resume#0e978b8f 2cf0ee33 2048 a70480
=Shard_resume#d68f3b50 4f99c18e 2048 2a3280
=Shard_reveal_answer#0e978b8f 2cf0ee33 32768 a70480
=Shard_reveal_answer#1b4ba6d7 4f99c18e 32768 2a3280
=Shard_share_page#0e978b8f 2cf0ee33 16384 a70480
=Shard_share_page#dce7b1b7 4f99c18e 16384 2a3280
=Shard_visit#0e978b8f 2cf0ee33 524288 a70480
=Shard_visit#b38b51a5 62aef67a 524288 30fd80
=Shard_watch#0e978b8f 2cf0ee33 4096 a70480
=Shard_watch#319f8308 4f99c18e 4096 2a3280
=Worker_block#05092182 0b3c4252 16384 60d7806d2d80cb10807c51015495801b7401cb10012e1601253e013e80801b7401cb10012e1601253e01000180988c7910dd01000101000101000101abc38010dd7a2a320110dd8010dd7a249d7a00000110dd8010dd013e800100000100010100010100020100000100000110dd8000007a10dd7fabc37f3e807800000100007f10dd7800007810dd01000001000001000001
=Worker_choose#6213dd1a 64c9f823 524288 1b7480127e5d00018000028000005dabc3802a32751b7480f080801b748070f6805de080fc72801b747af0807a00010100017a1b747970f67500017500017800010110dd80d8a480cb10807c51015495801b7401cb10012e1601253e013e80801b7401cb10012e1601253e0141b08076a4790001795de068f0806800010100016800017910dd7f3e807a25e57910dd7f000275000075585b7100017900007b10dd7f10dd7f00017f10dd013e800100010110dd0100010110dd01000101585b0100007f000001000001000078
=Worker_choose_goal#b609f6fd 9a86f358 16384 10dd801b747df0807900007d00017f68a57f00027d1b7470f08070000101000170bb347d00017d000279000079bb347000007d10dd7d00017d10dd013e800100010110dd0100010110dd01000101585b0100007d000001000001
=Worker_confirm#9421c0c6 4b3f7566 4096 0005806d2d7fcb107f7c510154957f1b7401cb10012e1601253e013e807f1b7401cb10012e1601253e0100017f988c7d10dd01000101000101000101abc380000180e5eb8047fa0154c880848679fef780e8d78047fa0154c880848601fef780242180585b80000080000001
=Worker_follow_lead#c724bffe ed7a4671 8192 0005806d2d01cb10017c51015495011b7401cb10012e1601253e013e80011b7401cb10012e1601253e01000101988c0110dd8000018000010100018093368000007e10dd7e00017e10dd013e800100010110dd0100010110dd01000101585b0100007e000001000001000001
=Worker_link#ffa08e48 0084370d 65536 3e808000000106aa80000001cb10821b748276a7810001810000010000011b7480585b7d000080
=Worker_merge_large_sets#c4f0292a fc077662 32768 1216800000800001011b7401bb3401fd09010000011ec901
=Worker_new#70fb0ae9 62aef67a 4096 30fd80
=Worker_next_claim#7ca3acc1 4f99c18e 524288 2a3280
=Worker_resume#eddc096a cadd9d1b 2048 abc38000007e10dd7e10dd7e00007c10dd7c10dd7c00000110dd7c10dd7c1b746f127e6c00016e00026f585b6e00006f10dd7c10dd7c00007a10dd7a10dd7adbd37a1b747a22730100017a1b747c36e37a2a327a000001
=Worker_reveal_next#c554fe6f 7bb1342b 32768 1b7480f0808000010110dd80514c8000028000017310dd8000027b00006f00007b00007f000001000001
=Worker_run#4c5e52dd 8b434bf4 4096 702780abc301000101000101585b01585b8010dd9110dd912a3280001291585b8e585b82abc301000101000101585b6d00058e6d2d8dcb108d7c510154958d1b7401cb10012e1601253e013e808d1b7401cb10012e1601253e0100018d988c8010dd8000018000010100018041308e585b88bb018d00028e62388e00010100028e10dd8ecdcb8d00028e8e528d514c8d10dd8d76a48d00018d5de001f0800100010100010100018d00017e00028d00010100018d000101599b88585b8800010100018e00010110dd8e00018e000101000001585b88abc301000101000101413086585b80bb0186000286585b86000101585b87585b87585b76585b843e807e00017e000167abc37c00017c000101585b7710dd910001912a3201000001000001
=Worker_sleep#603c3051 65965512 1024 3e8080000080000001
=Worker_solve#2d990017 be91fa93 32768 585b801b74811b748000017dbb347f00017f00028043af7dabc380a3117f00017c16ba801b748122737e0001801b7482e8de82abc37f00027f00006a00007f000001bb348100017c1b7481000181cb1081c8320127898100007c
=Worker_stage_next#e11adb47 56ec0120 32768 1b7480f0808000010110dd80abc38000000110dd8000007b00007f000001
=Worker_start_job#c8b5ff8a 8e108dfa 65536 3b50806d2d80cb10807c51015495801b7401cb10012e1601253e013e80801b7401cb10012e1601253e01000180988c7810dd76000176000101000176956580000080000001000001
=Worker_visit_path#f3468ad4 7b7042d2 16384 abc380000180e5eb8047fa0154c88184867efef780e8d78047fa0154c880848601fef780626580
=exports_of#171d5490 4b54dc48 4096 000180abc382000080abc380000180000001
=exports_of#e130ab58 4b54dc48 524288 000180abc380000080abc301000101000001
=find_settled#616e0c7d 993f6609 4096 514c8010dd0110dd013e8001514c0110dd0110dd013e8001000001000001000001000001000001000001000080
=gather_pages#8f716d12 51784243 32768 0001801b74830001821b748810dd8810dd8710dd878fe67ef08087bb3488bb3482000080
=make_request#2ec55bec e61bc0bb 4096 00018082518010dd8000008016ba011b7401abc301bb3401000001000001
=pack_statements#cf3a7992 2ee18d3d 65536 10dd8000000110dd8000017e00017e2a3280
=publish#d99d7997 0796e2ee 65536 10dd808e527e43af0110dd80baeb7e10dd7e00017ebaeb7e000001
=settle#9142b263 226fa55c 4096 abc380000080000001
=settled_exports_of#d4bc770c 4da8f662 524288 abc380000180e5eb8047fa0154c882848680fef780e8d78047fa0154c880848601fef780242180000180abc373000101000080000073
