@./bench/monorepo
=Generator_add_file#cb651024 5604c26d 524288 c641801b74863e8085abe47f585b85bb3485988c801b7486bb348575c2803e8077000175585b75585b771b74803e8080ba8a7775c28000017f16ba7d1b748122738000017d1b748237768200017d000080
=Generator_add_package#0eebcfe2 f8d62f4b 4096 0001801b74853248841b748d21e48dc64184cb10803e808043af7c30fd80
=Generator_file_of#eb6f471d 1069d3de 524288 655f80
=Generator_index_of#08b68b66 4f99c18e 65536 2a3280
=Generator_likely_name#9ed402f5 45730918 524288 abc3800001808d26800001801a118010dd800001800001770000802a3276000001
=Generator_new_name#d9f426da 4a4b64e3 2097152 10dd8000017943af801feb80
=Generator_path_of#8058c13f 17cd58b8 524288 6783802a3279000080
=Generator_pick#180961af 4a2c2457 8388608 6f9480
=Generator_queries#3b8a6af5 b4d68604 2 43af801b74a4f708a4000080
=Generator_reexport_from#1e28380c f7ab4e2a 32768 3e808000007e30fd7e
=Generator_sample_of#5b0cedb9 c10b80e0 524288 4bdd80
=Generator_tangle_group#8c679257 9955ae83 2 fb6f801b748b00018b1b749000018f1b74993e8099b9f997000197988c97bb3499bb348fbb348b000080
=Monorepo_load#7c21a351 312671e4 524288 abc3800001801b7487000487585b86585b7f585b82bb3487000001000080000001
=Monorepo_new#30e70597 460b7fa1 2 0aa3801b748fc6418f0001801b7496c641965d20801b7496c64196000080
@./core/board
=Board_block#329f259e 4d353d4e 32768 abc38000017a0001803e8080000079abc380abc3800001809e658000018000017710dd80585b8000028000027fabc37f00017f8d267f000001abc37f00017fefc47f30fd7fabc3780001788d2678000178efc4780001788d2678585b73000177000078abc37a00017aabc37a00017a988c7a1b747e8ea27e37767c00017e00007aabc301000101000101000001
=Board_enter#3c1f9c0f 4f99c18e 4096 2a3280
=Board_find_cycle#9f3a9646 5167576c 2048 0001801b7482abc3820001829e658200007fabc3813e808100007bbb3480000079000001
=Board_find_lead#5b20f7f9 b118ccf7 32768 0001801b7481abc3800001808d2680000080abc37ccb107c3e807b000075bb347b00007700006f
=Board_hand_over#22f55a18 5b484753 512 0001801b7483c6418210dd800001010001801b7482000280000280cdcb017d978000028000027dbb348000018010dd80abc3800001809e658043af801b74838251820001829e658243af80bb3482585b801b7486e4cf86abc380000180109f80000001000001
=Board_is_asleep#fd4f3780 35889540 4096 abc380000180cacd80
=Board_leave#d2a12458 6f62fd25 4096 abc38030fd80000001
=Board_offer#6a447971 79bfc6b3 32768 abc3800001800abe8086b980585b72000080000001
=Board_resume#119afa45 b29da5fd 4096 3e808000007eabc37e00017ecacd7e
=Board_share_of#1acc96d7 2236617e 1024 abc3800001809e6580fa8580000001
=Board_wake#1f148eb5 8500f901 8192 abc380000280585b7d000080000072
=Board_wake_helper#6c1b1fbe bbb42e42 65536 000180abc380000180447980f0807700018010dd803e8077000074000080
=Board_wake_waiters#5ae05683 776e44ec 4096 000180abc38200018244798270f680abc3800001801b7480f08080000101abc380000180585b80000080
=Desk_confirmed_wait#11d07f34 c67f89f8 32768 10dd8000018000017710dd8010dd80000080000077
=Desk_drop_offers#c7f1f22f a3527d55 32768 0001801b748170f6811b747ef0807e00010100017e000080
=Desk_take_lead#d9080a57 a5532269 32768 0001801b74855334843776830001840364801b7480f8f07fcb107f7c510154957f1b7401cb10012e1601253e013e807f1b7401cb10012e1601253e0170f67f86b97f00017800007f00000100007c
@./core/module_table
=Handle_id#75833d7a f5c137e4 131072 1ad280
=ModuleTable_find#00fc6b31 64b1e36b 524288 909d801b7480af20809e0e8010dd8000016420c18010dd8210dd8210dd80403964af2080c93b80000172c93b801b7484735f830d4d80cb10807c51015495801b7401cb10012e1601253e013e80801b7401cb10012e1601253e01000180000280000180cb1080000071af2080c93b80000172af2080c93b800001722ae780cb10807c5101ec3d80cb10807c5101fc47800d4d79cb107b7c51790001790d4d80cb10807c5178c31d80cb1080cdcb80000001988c7900008002ba7f
=ModuleTable_find_solved#b2453779 a2d28a3a 4096 10dd8000017320c18010dd8310dd8210dd72403972af2001c93b01000101c93b011b7401735f010d4d01cb10017c51015495011b7401cb10012e1601253e013e80011b7401cb10012e1601253e0100010100027200018010dd8000008010dd72cad972000101000072000101af2001c93b01000101af2001c93b01000101c09201cb10017c5101ec3d01cb10017c5101fc47010d4d01cb10017c51010001010d4d01cb10017c5101c31d01cb1001cdcb01000001988c012a320102ba82
=ModuleTable_grow_slots#d5d5e386 a5c92122 2048 4cb0801b749210dd9220c191a3b89202ba8e000191bb3492000080
=ModuleTable_has#f72a33d3 90a6cd76 2097152 00028000007d10dd7faf207fc93b7f00016700017f1b74840d4d83cb10837c510110dd833c3a7f00017deddc8300017dfcdf7fce7f78
=ModuleTable_keep_source#1fba2cf9 d46542e1 131072 321180
=ModuleTable_names#b6cffdc0 dd77996a 8192 10dd800001011b7401af2001c93b010001010d4d01cb10017c51015495011b7401cb10012e1601253e013e80011b7401cb10012e1601253e01bb3401000001cacd80
=ModuleTable_prefetch#b73076f9 af648061 1048576 d7ff80
=ModuleTable_publish_list#828d12a2 7c95c2b6 524288 16f380585b671d2a80cb1080c83201cad980779b76cb1076c83201c93b76cb1078c83275c93b76000180cb1080c83201e51d801b7480725d6ab176803dd380d58183a3b88002ba8210dd80000180000180cb1080c83201ea0780ed3080000101000080000001
=ModuleTable_publish_set#20904173 87b106b4 65536 c82c80585b681d2a80cb1080c83201cad980779b80cb1080c83201c93b80cb1081c8327fc93b8000017acb107ac83201e51d7a1b7401725d01b176013dd37ad5817ea3b87a02ba7c10dd7a00017a000180cb1082c8327f3f5280000001
=ModuleTable_seal_page#4a9953f6 7088adcc 32768 cb1080000001000080
=ModuleTable_share_page#bc77208b 77a4cb10 32768 546680585b806c1a80
=ModuleTable_visit#ad7ad9e7 292dd1b1 1048576 87c680585b6f20c1809e658310dd8310dd7c40397baf207ac93b78000178c93b7a1b747e735f7d0d4d7acb107a7c510154957a1b7401cb10012e1601253e013e807a1b7401cb10012e1601253e0100017a00027c10dd801b747ff0807f00017210dd7f00017ffc7272cad97f0001725a3d7fa3b880af207ac93b78000178af207ac93b780001782ae77acb107a7c5101ec3d7acb107a7c5101fc477a0d4d78cb10797c51760001780d4d7acb107b7c5176c31d7acb1078cdcb78000001988c7810dd7aed307800017800007acad98010dd7b585b0100027b00007b10dd7f10dd012a320100000100007f02ba82
=ModuleTable_watch#17180abd 357d04cb 4096 10dd8000010120c18010dd8310dd8310dd80403980af206cc93b6600016cc93b6c1b7470735f700d4d6ccb106c7c510154956c1b7401cb10012e1601253e013e806c1b7401cb10012e1601253e0100016c000280000180a3b88000006c3f528002ba82
@./core/name_sort
=sorted_by_comparing#64de700b 67b62ebb 4096 0001801b748257257fabc38000017f00017d1b747ff09b7d1b747d000101bb347dbb347d00017d000080
=sorted_distinct#2ac99741 90799d05 32768 1b74801b74802a327a664d801b748e27898e0001801b748e27898e00018010dd8400028000017d1b748aa3b88abb348a10dd7d000101bb347d1b748b4eae8b00017d00017d0000804423831b74900b28900001011b7401a2240100010104fe907abc90585b831b7490345090947b9056159066a49061b890cb1083000183585b0120df83
@./core/solver
=Job_add_own_names#51f3682c b705089b 65536 585b801b74830d4d81cb10817c51015495811b7401cb10012e1601253e013e80811b7401cb10012e1601253e01c641810001801b748a0d4d8acb108a7c510154958a1b7401cb10012e1601253e013e808a1b7401cb10012e1601253e016e578a10dd890002899e6589585b8900028900018410dd890d4d89cb10897c51015495891b7401cb10012e1601253e013e80891b7401cb10012e1601253e018e52890001701b74740d4d74cb10747c510110dd74e55071000170eddc73000101000170f0808910dd8910dd8910dd8900017e0001891b748b5eff89cb10897c51015495891b7401cb10012e1601253e013e80891b7401cb10012e1601253e01bb34890001893e80850d4d84cb10847c51015495841b7401cb10012e1601253e013e80841b7401cb10012e1601253e01585b8400018500018abb348a000080
=Job_first_facts#129fce02 15ca71e8 8192 43af801b74860ff3851b74885eff86cb10867c51015495861b7401cb10012e1601253e013e80861b7401cb10012e1601253e01abc38600017bbb34860001851b748d5eff8dcb108d7c510154958d1b7401cb10012e1601253e013e808d1b7401cb10012e1601253e01abc38d3e807e00017d00017ebb348d0001851b748c00028b01698aa3118a3e8081abc38100010143af810001811b7482bb347e00018100018a000001bb348bbb3485000080
=Job_follow_forwards#6114d74d f4bbca0d 16384 585b801b74850001851b748d6e578d7f6986cb10867c51015495861b7401cb10012e1601253e013e80861b7401cb10012e1601253e013e8086000186fc7281000186bb348dbb348510dd80585b7f000080
=Job_is_supplied#db485de9 2c14ff1b 262144 0d4d80cb10807c51015495801b7401cb10012e1601253e013e80801b7401cb10012e1601253e016e578000017e10dd7e00017900027f00007e10dd7e988c731b74740d4d74cb10747c510110dd743c3a73000173eddc72000101fcdf7310dd7e2a327910dd7d00007d000001
=Job_iterate#952cf597 aed33357 8192 21e4801b74837f6982cb10827c51015495821b7401cb10012e1601253e013e80821b7401cb10012e1601253e01abc382000101403982ce3582ba8a801b7484bb34831b748ff0808e00018310dd8f6e578ea3b8836e5783403983abc3830001820001800001831b748463f482cb10827c51015495821b7401cb10012e1601253e013e80821b7401cb10012e1601253e01abc38200016fbb348200018300018e000080
=Job_list_of#75dce387 dc77b992 65536 e660801b748000017d00017f0001801b74823e808000017fbb34800001801b74820d4d80cb10807c51015495801b7401cb10012e1601253e013e80801b7401cb10012e1601253e01000280000101e5eb8047fa0154c880848678fef780f6ed803e8075000167419680cb1080c83201e12680cdcb80000180bb3480000001000080
=Job_names_of_group#1621b79d c34f3c22 65536 10dd80dbb58030207f00017d1b74805dd17fcb107dffa17d1b74805aaf7f1b747f00017e000179585b7f1b74860002860169859e658510dd850001750001851b748b5eff8acb108a7c510154958a1b7401cb10012e1601253e013e808a1b7401cb10012e1601253e01bb348a00018500017bb7c17f1b747f00037d585b7b00017b00017d00000100017f000185000001bb3486bb347fdbab7d000001
=Job_solve#3cca90a0 273db8be 65536 10dd803e807f30fd7fba8a7c1b7480b3508000017c1b748127898100007c
=Progress_none_yet#d764fab7 00000000 32768 000080
=Wanted_add#a93dcf8d 1ad049b6 16384 000280000001e5eb8047fa0154c880848679fef780796b80
=Wanted_add_facts#ffc70b9a 67f1d27e 262144 0001801b74860d4d85cb10857c51015495851b7401cb10012e1601253e013e80851b7401cb10012e1601253e01e5eb8547fa0154c88584867dfef785217d85000185abc37800017700017600017810dd85000177bb3485000080
=Wanted_fact_about#47f4a36c 4ce27f1c 1048576 000280000001e5eb8047fa0154c880848678fef780217d80000180abc37300017200017000017310dd80321172000080
=Wanted_new#f8f94bb8 55c377ef 8192 033980
=Wanted_numbers_in#10b21b15 7d251a34 8192 28da80585b6f1b7481e5eb8147fa0154c88284867efef781217d81000181abc37900017800017500017910dd81000178bb348100006f0001801b74833e808200017d00018110dd8200017dbb3482000080
=add_alias#6c3b9af2 7dd930c7 262144 000280000101000180000080
=add_list#4068db2d a78f2313 65536 0001801b74840d4d84cb10847c51015495841b7401cb10012e1601253e013e80841b7401cb10012e1601253e01bb3484000080
=expected_names#3f524d03 ce455d66 65536 0001801b748810dd87000187000182eddc8734a280b78280000001
=is_short#3c267201 88f3a216 65536 93a2802a327f00007b
=plainly_declares#79467bac e14c8b8d 131072 00028000007a2a3280
=star_importers#f3942f81 aae05a14 8192 585b801b74864e3a851b748728be85b17683bb3485bb3485000080
@./core/sorted_set
=Run_has#c43f3368 e30a8f0f 131072 e5eb8047fa0154c880848678fef780baeb80
=Run_has_tagged#6cb9049e b6de2937 262144 585b8054c88141237d698c7dcb107d7c510154957d1b7401cb10012e1601253e013e807d1b7401cb10012e1601253e0100027dbb0101585b7d00027d00017d000001b06a80d5d97f698c7fcb107f7c510154957f1b7401cb10012e1601253e013e807f1b7401cb10012e1601253e0100027f00007f3f7e7100000110dd7d2a326f00007d
=Run_list#bd3d5e87 b1b6e24e 8192 0001801b74940b5594468494698c94cb10947c51015495941b7401cb10012e1601253e013e80941b7401cb10012e1601253e01bb349400000100000110dd8030fd01000080
=Union_add_run#85ba1c5d c9408b20 16384 1d61801b7484bb34830001801b748fa5db8fe1f68fcb108f7c510154958f1b7401cb10012e1601253e013e808f1b7401cb10012e1601253e011b748f0001011b7401a2240100010104fe8f1b748f0001011b7401096a0100010104fe8fbb348f0000012a3280
=Union_add_runs_outside#306b66d9 bc50af40 8192 585b80cb108410dd84000180f0808400018410dd863e80841b7484585b83585b841b7484bb3484000080
=Union_add_sorted#f992783d 18c4c55a 32768 0001801b7481a74c7f12167ef0807e00010100017e10dd80000179000180000080
=Union_finish#69f20b26 f59dc691 32768 10dd8000017f00017d1b748000027e00027ecdcb017d977e00027e00027cbb347e00017d10dd80585b7d1b748a10dd8a988c85f51b89cb10897c51015495891b7401cb10012e1601253e013e80891b7401cb10012e1601253e010001891b748a0001011b7401a2240100010104fe8a1b748a0001011b7401096a0100010104fe8abb348a12167d585b7b00017d1b7480eddc7e00017d10dd7e1e4d7d9c277b10dd7d585b7b1b747b10dd7b988c7bf51b01cb10017c51015495011b7401cb10012e1601253e013e80011b7401cb10012e1601253e01000101ee127bbb346d10dd7b000101bb347b1b748010dd80988c80f51b01cb10017c51015495011b7401cb10012e1601253e013e80011b7401cb10012e1601253e0100010138608000017b10dd7b00007b585b7300017b1b747dc6417babc37b00017346ba7b0000012a327b30fd7f
=Union_make_run#805fe0b1 3b531ed5 32768 bb34801b749110dd91988c88cb1088c83201c93b888264910001801b7485a3b884bb3484bb3484a3b8800001800001801b74841df683000183bb34836e5780cb1080cb1080baff801b7401a0d001dbd301c23a801b7491a8199110dd8000017393a28086b9800001730001800001801b7491bb34917ffb80000001
=Union_merge#9c7b5601 6cb2cec5 16384 bb34801b74921b7492ed489210dd8a988c82f51b8acb108a7c510154958a1b7401cb10012e1601253e013e808a1b7401cb10012e1601253e0100018a10dd8a988c01f51b8acb108a7c510154958a1b7401cb10012e1601253e013e808a1b7401cb10012e1601253e0100018a00028abb0101585b8ab6678a533492f12980
=Union_merge_all#e7c686fb 55855354 16384 1b7480f0808000010110dd800001800001010001801b7480f0807b00018010dd80585b7b000080
=Union_new#662371fe 00000000 32768 000080
=Union_sort_names#0fcb5ba0 c85fd628 32768 585b801b748ea84e8e47fa0154c88e848686fef78e60e48e000080
=base_of#316f2810 59304aae 32768 10dd80000001000080
=find_tag#67613e46 bbc53896 262144 0001801b749010dd9000007fbb349000007d
@./core/source
=NameList_is_listed#b6bb6e32 a41a47ce 131072 cb10800001801b74850d4d84cb10847c510110dd843c3a8000017eeddc8400017efcdf80000001
=Source_add_forward#dab409ba 02e39e26 2097152 10dd80464680cb10807c51015495801b7401cb10012e1601253e013e80801b7401cb10012e1601253e018e528000017bcb107bc83201514c7b00017be5eb7b47fa7254c87c84867afef77be8d77b47fa0154c87b848674fef77bc93b7b55e280cb1080c83201d2608000017acb107ac83201c93b7a000080
=Source_add_star#5af2edf8 a60a4634 524288 10dd80464680cb10807c51015495801b7401cb10012e1601253e013e80801b7401cb10012e1601253e018e5280000180cb1080c83201514c80000180e5eb8047fa7854c882848680fef780e8d78047fa0154c880848679fef780c93b80cfb380
=Source_clear#04056f99 00000000 524288 000080
=Source_new#5f1e8470 00000000 4096 000080
@./core/stack
=Stack_close_cycle#23a6134f b3aa9a90 131072 af29800001805de078f080780001010001782a3280
=Stack_defer#a4c306dc d46542e1 8192 321180
=Stack_holds#b9d92f47 08354294 131072 909d801b748000018000017910dd80585b80000080
=Stack_job_start#10c3a748 057c1119 1024 0001801b74858ea284377684000184901080
=Stack_merge_from#1c4fc147 343387fb 131072 0001801b748154c8811b747ef0807e00010100017e000080
=Stack_new#56dface5 00000000 8192 000080
=Stack_pop_job#ca722d8b cfaefc8b 65536 1b7480f0808000010110dd80909d80ae0880b78280000001000001000001
=Stack_push#bca1fe60 f8ea1c00 131072 04ab80
=Stack_size#c0d4dcd9 b735604d 2097152 6c3f80
=Stack_take_over#999b2635 a6684e31 512 d90580cc6180cdcb801b7485533485377684000185cb1080000180585b010001801b74855334843776840001840001801b748159617f0001801b74855334853776840001850001801b7486596186000080000001000001
=renumber#21b136b4 fac64d74 65536 0001801b74830001821b748810dd88a9fc82bb3488bb3482000080
@./module
=Module_declare#8d4ef378 03706487 4194304 00028000017ae5eb8047fa0154c880848677fef780f6ed803e8073000167419680cb1080c83201e12680cdcb80000180000080000001
=Module_new#c405d56e 4f99c18e 4096 2a3280
=Module_reexport_all#936a1991 4f99c18e 524288 2a3280
=Module_reexport_as#05393ee3 4f99c18e 2097152 2a3280
@./reexports
=Exports_count#248f794c 771a5515 524288 f29180
=Exports_has#cfdb8ec8 15be8576 2097152 514c80000080000001
=Exports_names#57a856c3 47ff23c0 8192 514c80000380585b01585b800002800001011b7401e78801bb0101585b013e8001377601000101000101000080000001000001
=Presence_cleanup#f5c1a685 f8ea1c00 4096 04ab80
=Presence_step#17002314 4f99c18e 4096 2a3280
=Shard_Evaluator_block#7cda0a1c 4f99c18e 32768 2a3280
=Shard_Evaluator_enter#17dde9ba 4f99c18e 4096 2a3280
=Shard_Evaluator_find#cb5ec4ab 4f99c18e 524288 2a3280
=Shard_Evaluator_find_solved#86658af5 4f99c18e 4096 2a3280
=Shard_Evaluator_has#e2e273aa 4f99c18e 2097152 2a3280
=Shard_Evaluator_keep_source#1a32ff9d 4f99c18e 131072 2a3280
=Shard_Evaluator_leave#fcb53651 4f99c18e 4096 2a3280
=Shard_Evaluator_names#7281330c 4f99c18e 8192 2a3280
=Shard_Evaluator_offer#eaacc705 4f99c18e 32768 2a3280
=Shard_Evaluator_publish_list#59e1c260 4f99c18e 524288 2a3280
=Shard_Evaluator_publish_set#17b7d99c 4f99c18e 65536 2a3280
=Shard_Evaluator_resume#80fdc16d 4f99c18e 4096 2a3280
=Shard_Evaluator_reveal_record#e97baf41 4f99c18e 65536 2a3280
=Shard_Evaluator_share_page#875b6ee3 4f99c18e 32768 2a3280
=Shard_Evaluator_visit#f005a4ca 4f99c18e 1048576 2a3280
=Shard_Evaluator_watch#6e52dcf5 4f99c18e 4096 2a3280
=Shard_block#0e978b8f 2cf0ee33 32768 a70480
=Shard_block#96cd241f 4f99c18e 32768 2a3280
=Shard_enter#0e978b8f 2cf0ee33 4096 a70480
=Shard_enter#305bea76 4f99c18e 4096 2a3280
=Shard_find#0e978b8f 2cf0ee33 524288 a70480
=Shard_find#67be6b97 226fa55c 524288 abc380000080000071
=Shard_find_solved#0e978b8f 2cf0ee33 4096 a70480
=Shard_find_solved#74726c07 226fa55c 4096 abc380000001000080
=Shard_has#0e978b8f 2cf0ee33 2097152 a70480
=Shard_has#8364efcd 9053e837 2097152 3e80802a3280000001
=Shard_keep_source#0e978b8f 2cf0ee33 131072 a70480
=Shard_keep_source#272ce33d 4f99c18e 131072 2a3280
=Shard_leave#0e978b8f 2cf0ee33 4096 a70480
=Shard_leave#324ef17e 4f99c18e 4096 2a3280
=Shard_names#0e978b8f 2cf0ee33 8192 a70480
=Shard_names#79f76fbb 9053e837 8192 3e80802a3280000001
=Shard_offer#0e978b8f 2cf0ee33 32768 a70480
=Shard_offer#36cf62ba 4f99c18e 32768 2a3280
=Shard_publish_list#0e978b8f 2cf0ee33 524288 a70480
=Shard_publish_list#693e2881 4f99c18e 524288 2a3280
=Shard_publish_set#0e978b8f 2cf0ee33 65536 a70480
=Shard_publish_set#7a3ba4ec 4f99c18e 65536 2a3280
=Shard_resume#0e978b8f 2cf0ee33 4096 a70480
=Shard_resume#d68f3b50 4f99c18e 4096 2a3280
=Shard_reveal_record#0e978b8f 2cf0ee33 65536 a70480
=Shard_reveal_record#ad63c4f2 6e16c2bd 65536 8e3180d58183a3b88002ba8210dd80000080000001
=Shard_share_page#0e978b8f 2cf0ee33 32768 a70480
=Shard_share_page#dce7b1b7 4f99c18e 32768 2a3280
=Shard_visit#0e978b8f 2cf0ee33 1048576 a70480
=Shard_visit#b38b51a5 62aef67a 1048576 30fd80
=Shard_watch#0e978b8f 2cf0ee33 4096 a70480
=Shard_watch#319f8308 4f99c18e 4096 2a3280
=Worker_block#05092182 28f96786 32768 14648010dd792a327900000110dd013e80012a320100010100010100000100007a2a327f000078000001
=Worker_choose#6213dd1a e02c329a 1048576 abc3802a32751b7480f080801b748070f6805de080fc72801b747af0807a00010100017a1b747970f67700017700017800010110dd80d8a480cb10807c51015495801b7401cb10012e1601253e013e80801b7401cb10012e1601253e0141b080ea07790001795de069f0806900010100016900017910dd7f3e807a585b7910dd7f000277000077585b7200017900007b10dd7f00007f10dd012a320110dd012a3201000001000078
=Worker_choose_goal#b609f6fd 94c5cd4d 32768 10dd801b747cf0807a00007b00017fde907f00027e1b7477f08077000101000177bb347e00017e00027a000079bb347700007e00007b2a32012a3201000001
=Worker_confirm#9421c0c6 65ae60f1 4096 0004806d2d80cb10807c51015495801b7401cb10012e1601253e013e80801b7401cb10012e1601253e01000180988c75000101abc38000017fe5eb8047fa7d54c87f84867afef77fe8d78047fa0154c88184867dfef780242180585b80000080000001
=Worker_follow_lead#c724bffe 00278415 32768 0004806d2d01cb10017c51015495011b7401cb10012e1601253e013e80011b7401cb10012e1601253e01000101988c0100018014648000007f00007c2a32012a3201000001000001
=Worker_go_to#17228b6d 00000000 32768 000080
=Worker_new#70fb0ae9 62aef67a 4096 30fd80
=Worker_next_claim#7ca3acc1 4f99c18e 1048576 2a3280
=Worker_offer#971d55c6 447396a3 32768 de8c80
=Worker_resume#eddc096a 226fa55c 4096 abc38000007e00007e
=Worker_reveal_next#c554fe6f 9a6bb4c9 65536 1b7480f0808000010110dd80599b8000017410dd8000027b00007000007b00007f000001
=Worker_solve#2d990017 8fb75658 65536 fd09809f8c7f00006c00007f00017c1b7481000181cb1081c8320127898100017c1b7481a27d8100007c
=Worker_start_job#c8b5ff8a 12ecb7a9 131072 4e19806d2d80cb10807c51015495801b7401cb10012e1601253e013e80801b7401cb10012e1601253e01000180988c7700017795658000007d00007f000001
=Worker_visit_path#f3468ad4 7b7042d2 65536 abc380000180e5eb8047fa7a54c88184867efef780e8d78047fa0154c88184867bfef780626580
=exports_of#171d5490 222df958 8192 abc38000007dabc37fabc37f00007f000001000001
=exports_of#e130ab58 222df958 524288 abc380000080abc301abc301000001000001000001
=find_settled#616e0c7d dba7aa2e 4096 514c800002013e8001000001000001000080
=gather_pages#8f716d12 51784243 65536 0001801b74830001821b748810dd8810dd8710dd878fe67ef08087bb3488bb3482000080
=new_shards#34f9f62d 5d6a56eb 4 585b801b748e21e48e000080
=publish#d99d7997 636d7372 131072 000380baeb7ebaeb7e000001
=settle#9142b263 97cd9688 4096 300980abc301000101000101585b01585b8000059041308e585b88bb018d00028e93368e6d2d8dcb108d7c510154958d1b7401cb10012e1601253e013e808d1b7401cb10012e1601253e0100018d988c8000018175c28e2a320110dd8e1b748d514c8dea078d00018d5de001f0800100010100010100018d00017f00028d00010100018d4f398800018e0000012a32013e807d00017d2a3201413086585b80bb0186000286585b862a32012a3280000c8f585b8e585b84585b85585b01585b8743af76585b853e807f00017f00016b00018f000190000001000001
=settle#faa0f2e2 97cd9688 4 300980abc301000101000101585b01585b800005a34130a1585b9bbb01a00002a19336a16d2da0cb10a07c51015495a01b7401cb10012e1601253e013e80a01b7401cb10012e1601253e010001a0988c8f00019575c2a12a320110dda11b74a0514ca0ea07a00001a05de001f080010001010001010001a00001940002a00001010001a04f399b0001a10000012a32013e80920001922a3201413099585b93bb0199000299585b992a32012a3280000ca2585ba2585b99585b98585b01585b9a43af8c585b993e809200019200017f0001a20001a3000001000001
=settled_exports_of#d4bc770c 4da8f662 524288 abc380000180e5eb8047fa7854c882848680fef780e8d78047fa0154c880848679fef780242180000180abc371000101000080000071
