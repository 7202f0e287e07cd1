@
=equal#586df7c9 d84f7ce0 32768 10dd8010dd80000080000001000001
=equal#64f06343 d84f7ce0 65536 10dd8010dd8000007f00007d000001
=equal#d3848c5d d84f7ce0 4194304 10dd8010dd80000077000080000001
=routine_is_boundary_of_row#d3adf804 5eeb9c6b 1048576 174f80b5b67ffcdf7c
@./src/amount
=Amount_divided_by#8e83bac1 46d2d576 131072 3e80800000011be580585b7377b480b24d802a3280000001
=Amount_divided_by#b964447b 46d2d576 65536 3e80800000011be580585b7377b480b24d802a3280000001
=Amount_is_zero#b29a84f2 4f99c18e 524288 2a3280
=Amount_is_zero#eda41fd3 4f99c18e 131072 2a3280
=Amount_minus#160dc4be c59aae2e 32768 825180000080000001
=Amount_minus#f084688b c59aae2e 32768 825180000080000001
=Amount_negated#3a50ee65 1f108eac 32768 fd4380
=Amount_negated#5de3d84f 1f108eac 32768 fd4380
=Amount_plus#7fb90131 7a097df3 262144 10dd80abc37d00007d0000011b747fabc37e00007e000001abc37c00007c000001
=Amount_plus#9d5066de 7a097df3 524288 10dd80abc37d00007d0000011b747eabc37d00007d000001abc37b00007b000001
=Amount_shortest#409b1932 70719852 131072 1b7480bccc7e00007e00000100017e1b747f55f57df0807d00007e
=Amount_shortest#dad4e865 70719852 131072 1b7480bccc7e00007e00000100017e1b747f55f57df0807d00007e
=Amount_text#40d3dda4 950f631b 262144 abc380585b8043af5e08e7801b7401cb10012e1601253e0175c28000010100018010dd804ee375fdd580000080
=Amount_text#7ef54243 950f631b 32768 abc380585b8043af0108e7801b7401cb10012e1601253e0175c28000010100018010dd804ee37bfdd580000080
=Amount_times#10042594 7800a766 65536 2acb8000018000010110dd80abc380a9f480000001000001
=Amount_times#a5921725 7800a766 262144 2acb8000018000010110dd80abc380a9f480000001000001
=add_aligned#65207a43 5f2a66bb 524288 10dd80abc380000080000001abc3762a3276abc301000001000001
=add_aligned#ba8d2475 5f2a66bb 262144 10dd80abc380000080000001abc3782a3278abc301000001000001
=add_unaligned#752e3cf6 f4f44bd0 524288 bccc80abc380000080000001bccc01825101abc301abc301000001000001000001000001000001
=add_unaligned#b2bf61cf f4f44bd0 262144 bccc80abc380000080000001bccc01825101abc301abc301000001000001000001000001000001
=against_half#6530be0c 9f56ef05 131072 abc3802a3280000001
=against_half#69fe780d 9f56ef05 65536 abc3802a3280000001
=is_digits#baddc28e d289a101 1048576 10dd800000012a3280
=new#246a394c 99a781df 524288 000280bb0177000080
=new#70b3b188 99a781df 2097152 000280bb0173000080
=parse#68a53a29 f6937347 524288 cb10800001800002803e80011b7401cb10012e1601253e0100020100010100018010dd80000101000180abc380bb347f00017c3e808010dd8000017f00017c3e8080abc3801b748057ce8000010100028046ba6b34500157ce01000101000201c64101bb346b00018010dd8000017f00017c59fe80000001bb34801b74830001821b7486516285254101254185377685bb3482cb1080000180cb108015d780eeaa80000001000001000001
=parse#def2465a f6937347 65536 cb10800001800002803e80011b7401cb10012e1601253e0100020100010100018010dd80000101000180abc380bb347f00017c3e808010dd8000017f00017c3e8080abc3801b748057ce8000010100028046ba7134500157ce01000101000201c64101bb347100018010dd8000017f00017c59fe80000001bb34801b74830001821b7485516284254101254184377684bb3482cb1080000180cb108015d780eeaa80000001000001000001
=rounded#b6f376e0 7bc1d2e3 131072 000480585b7b00028030fd7e00007e000001
=rounded#ba08c455 7bc1d2e3 65536 000480585b7d00028030fd7f00007d000001
=shifted_down_quotient#0fa78504 0330be67 65536 20f580bb017f00028000017d00017f2a3280
=shifted_down_quotient#19d43004 0330be67 131072 20f580bb017d00028000017b0001802a3280
=shifted_up_quotient#42d4e301 da4c99fb 512 00bc8010dd8030fd80bccc01abc301abc30130fd01000001000001000001000001
=shifted_up_quotient#bc73ff46 da4c99fb 1024 00bc8010dd8030fd80bccc01abc301abc30130fd01000001000001000001000001
=without_trailing_zeros#bcdade92 2c0650e0 1048576 0001801b7480f57880f0807a000080
=zero#e28e53a5 62aef67a 524288 30fd80
=zero#f175d8d7 62aef67a 262144 30fd80
@./src/apportion
=count_over#f443e057 82bea055 262144 00018093a2840001831b748b34508b38b989e0408b2cbf83000080
=cutoff_for#d3fdb5dc 2a30aa22 65536 c93b801b74851b7485cc3784bb3480000184000080
=split#7f56b913 fd29f8bc 65536 b2e280cb1080cb1080c78a8054b3801b7401cb1001d029018cd101090301bb3401000101f080010001801b7401cb1001d029018cd101090301bb340100010110dd01f08001bb34010001801b74889f0188937001c3c788799d801b7488acf688c93b801b7488c3c788c06d8000018000010110dd800001801b74831b74810001681b746810dd68000168bb3401000101000168585b8110dd81fcdd81000001000080000001
@./src/batch
=Batch_absorb#3c3a17f2 62aef67a 8192 30fd80
=Batch_absorb#5cea99d6 62aef67a 8192 30fd80
=Batch_add#06936ebe 4f99c18e 65536 2a3280
=Batch_add#1398ce62 4f99c18e 16384 2a3280
=Batch_is_like#2245cb89 ce90fdbf 8192 3e80803e8080fcdf80000001
=Batch_is_like#dd148dca ce90fdbf 8192 3e80803e8080fcdf80000001
=Batch_keep#542cbbc7 00000000 8192 000080
=Batch_keep#dafde798 00000000 8192 000080
=Batch_sums_with#7ea63f80 62aef67a 32768 30fd80
=Batch_sums_with#a13e5457 62aef67a 65536 30fd80
=Batch_totals#0b6df7df 68eae194 2048 56cc80abc37e00017e000001000080
=Batch_totals#bf3340db b70585cb 8192 56cc80abc37f00017f00000100017c000080
=Sums_plus#93c6fd70 50246c2c 32768 abc380abc380000080000001000001
=Sums_plus#cfb0b4fb 50246c2c 65536 abc380abc380000080000001000001
=new#a0b8a630 62aef67a 16384 30fd80
=new#a3c9d2af 62aef67a 8192 30fd80
@./src/breaks
=find_stray#a503762f ee89b317 8192 00018071e6863f7e851b749108309138b901e04091a3b885eb9801bb34850001801b748893a2881b748800018793a2881b7488000187b4c688000001bb3488000080
@./src/digits
=count_of#02a7f2ae 16c9af93 262144 bd8c80909d80c93b8000010110dd8000018000010110dd80585b8025e701f9e580
=fraction_size#4d111679 d1f4392e 131072 cd9480
=fraction_size#a3284ed4 d1f4392e 2097152 cd9480
=put_long#52adc3da c6ca339b 4096 cd4980cb10801ab80150b28044c78034508059aa01413180a43480cb10808cc46de9f18016ec01000080
=put_long#9e92f874 c6ca339b 8192 cd4980cb10801ab80150b28044c78034508059aa01413180a43480cb10808cc46de9f18016ec01000080
=whole_size#d8ab28fd ed3efe05 16384 abc380585b80c64101aabb80
=whole_size#dcf574d4 ed3efe05 131072 abc380585b80c64101aabb80
@./src/figures
=Allocations_parts#541ee347 226fa55c 32768 abc380000080000001
=Allocations_parts#b4772221 226fa55c 32768 abc380000080000001
=Figures_all_parts#23e3d7db 1f0fe8e0 16384 10dd800001801b7483c64182000080000001
=Figures_all_parts#5610f0d4 1f0fe8e0 16384 10dd800001801b7483c64182000080000001
=Tally_add#1b709fcd 57d24ae9 4096 000280000280000101000180abc3800002800001010001802a3280000001
=Tally_add#f4e4e47f 57d24ae9 16384 000280000280000101000180abc3800002800001010001802a3280000001
=Tally_new#4a25ccb6 f8ea1c00 4096 04ab80
=Tally_new#620bb0b3 f8ea1c00 16384 04ab80
=Tally_total#c7561932 50246c2c 4096 abc380abc380000080000001000001
=Tally_total#dc8c06ac 50246c2c 16384 abc380abc380000080000001000001
=cost_of#74d1df66 9a95f34c 262144 00038000007babc37f00007f2a3201000001
=cost_of#e9f9b641 9a95f34c 131072 00038000007dabc37f00007f2a3201000001
=of#4cab26d7 70248d0d 16384 43af801b7485abc384000384000284abc384000284000182000182bb34842a3201000001000001abc38010dd800000010001801b7485bb3484825180abc3800001801b7482abc380bb34802a32010000802a32012a32012a3201
=of#5375b06d 4dbfc3df 16384 43af801b7486abc386000386000286000185000182abc386000286000185000182bb34862a3201000001000001abc38010dd800000640001801b7487bb3487825180abc3800001801b7482abc380bb34802a32010000802a32012a32012a3201
=of_account#5e75571d 0b0caeb7 65536 10dd80abc380000180000001abc3760001763e808000007cabc37f00007fe2150110dd01e21501000201000001000001
=of_account#6bcf03f8 0b0caeb7 131072 10dd80abc380000180000001abc3760001763e808000007aabc380000080e2150110dd01e21501000201000001000001
=totals_in_any_order#82bf9c78 26e8d290 2048 43af801b7480abc301abc301abc301bb34010000010000010000010001801b7482abc380abc380abc380bb3480000001000001000001abc380abc380000080000001000001
=totals_in_any_order#9b464acb 26e8d290 8192 43af801b7480abc301abc301abc301bb34010000010000010000010001801b7482abc380abc380abc380bb3480000001000001000001abc380abc380000080000001000001
=totals_in_order#d667ab3e be94bdd9 131072 43af801b7483abc381abc381abc381bb3481e21501e21501000001000080
=totals_in_order#ff710c01 be94bdd9 65536 43af801b7482abc381abc381abc381bb3481e21501e21501000001000080
@./src/form
=Exponent_where#457831ab ab021bcf 262144 cb1080cdcb80000080
=Form_compare#274cce5b 4f99c18e 4194304 2a3280
=Form_compare#6b7a8f38 4f99c18e 65536 2a3280
=Form_divide#422e3b9f c59aae2e 262144 825180000080000001
=Form_divide#e4120710 c59aae2e 262144 825180000080000001
=Form_from_halves#52340f2e 4f99c18e 2097152 2a3280
=Form_from_halves#df94c1d8 4f99c18e 524288 2a3280
=Form_halves#1a4df498 4f99c18e 524288 2a3280
=Form_halves#454b7951 4f99c18e 65536 2a3280
=Form_is_odd#399c5526 4f99c18e 16384 2a3280
=Form_is_odd#af306b82 4f99c18e 16384 2a3280
=Form_is_zero#2ab1728e 4f99c18e 524288 2a3280
=Form_is_zero#d886caa9 4f99c18e 1048576 2a3280
=Form_minus#ac0c8687 4f99c18e 2097152 2a3280
=Form_minus#f3163219 4f99c18e 65536 2a3280
=Form_one#98b1bbce 4f99c18e 2097152 2a3280
=Form_one#a16645f5 4f99c18e 262144 2a3280
=Form_plus#42fdfd3a 4f99c18e 524288 2a3280
=Form_plus#5f256faf 4f99c18e 2097152 2a3280
=Form_power_of_ten#af3d70a5 4f99c18e 524288 2a3280
=Form_power_of_ten#d1df75b4 4f99c18e 524288 2a3280
=Form_small#0f4eac2e 4f99c18e 2097152 2a3280
=Form_small#ef49877a 4f99c18e 262144 2a3280
=Form_sums#21768ad7 4f99c18e 65536 2a3280
=Form_sums#2575c1d0 4f99c18e 32768 2a3280
=Form_times#1bf691a7 4f99c18e 524288 2a3280
=Form_times#349cdf1d 4f99c18e 262144 2a3280
=Form_times_over#3817c0ea 4f99c18e 1048576 2a3280
=Form_times_over#9f071f0f 4f99c18e 262144 2a3280
=Form_times_small_plus#349c03de 4f99c18e 1048576 2a3280
=Form_times_small_plus#b4f7038f 4f99c18e 524288 2a3280
=Form_zero#7fbc385a 4f99c18e 262144 2a3280
=Form_zero#a6e7d9f1 4f99c18e 524288 2a3280
=Small_where#7acac67e 580693b2 2097152 c7c680
@./src/ledger
=Account_add_batch#8fb9b878 2fb0fa1c 8192 0001801b74803e807f00017fbb340100017b000380585b7f00017b000080000001
=Account_add_batch#f58b0b07 2fb0fa1c 16384 0001801b74803e807f00017fbb340100017d000380585b7f00017d000080000001
=Reader_account_number#88612c3d 15ec2b84 16384 edef8000017f00017babc38010dd7e00017d00017a00017e000080
=Reader_account_number#c61c9b9c 15ec2b84 131072 edef80000180000175abc38010dd7e00017e00017400017e000080
=Reader_add_batch#bb79e877 3c3980c7 8192 ce7f80
=Reader_add_batch#cbe942d4 3c3980c7 16384 ce7f80
=Reader_add_entry#365b1624 61117911 16384 54dc80
=Reader_add_entry#c57c5d49 61117911 131072 54dc80
=Reader_add_member#64025ba5 f4f75154 131072 75c280000080e21501
=Reader_add_member#b2490fa1 f4f75154 16384 75c280000080e21501
=Reader_append#6777cad4 93ea092c 16 10dd80825101000101000001dbd3801b74802273010001801b74808ef601bb3401000001dbd3801b748a22738a0001801b748cf5788c00018b00018898f18c1b748c22730100018c1b748e36e38cbb348c000080
=Reader_append#9534679c 93ea092c 16 10dd80825101000101000001dbd3801b74802273010001801b74808ef601bb3401000001dbd3801b748a22738a0001801b748cf5788c00018b00018898f18c1b748c22730100018c1b748e36e38cbb348c000080
=Reader_check_comment#42015e58 ba975cee 4096 825180abc301994501000001000080
=Reader_check_comment#53a5f1b5 ba975cee 4096 825180abc301994501000001000080
=Reader_finish#9566b89d 0def6a4a 2048 10dd801b740100000110dd80000180000080
=Reader_finish#efbbd62a 0def6a4a 2048 10dd801b746b00000110dd80000180000080
=Reader_number#942c6c23 c5a1a7d8 32768 abc380000080e21501
=Reader_number#ef69a015 c5a1a7d8 524288 abc380000080e21501
=Reader_read_entry#700c25e5 bf023256 131072 10dd808251752a327500000110dd80000280abc375abc3752a327500000100000110dd80000280abc380abc3802a32800000010000012a3201
=Reader_read_entry#799c19a9 bf023256 16384 10dd8082517b2a327b00000110dd7f00027fabc37babc37b2a327b00000100000110dd7f00027fabc37fabc37f2a327f0000010000012a3201
=Reader_read_line#4bf9d845 12c0df5c 262144 abc380bb34730001800001800001851b748610dd8610dd8410dd8410dd84253e84000286bb348410dd8500018054c884bb34801b748410dd8310dd8310dd8310dd83253e8300028300017cbb348300017fbb34838644845a6484bb347e9def8310dd5a10dd5a10dd5a253e01000283000183bb340100017eabc37cbb347400017c00018410dd8546ba849d4d80abc37300017300000110dd80cb1080000280abc37e00007e000001cb107e00027eabc37500007500000110dd7e000272abc372000172000001cb107e00027e2a320110dd7e00027eabc37e00017e000001cb10730002732a320110dd73000273abc37300017300017e00017e00007e000001cb10010002012a32012a3201
=Reader_read_line#71478056 12c0df5c 32768 abc380bb34780001800001800001841b748610dd8510dd8410dd8410dd84253e84000285bb348310dd8400018054c884bb34801b748410dd8410dd8410dd8410dd84253e8400028400017cbb348400017fbb34838644835a6483bb347b9def8310dd0110dd0110dd01253e01000283000183bb340100017babc378bb347800016e00018410dd8446ba849d4d80abc37800017800000110dd80cb107f00027fabc37c00007c000001cb107e00027eabc37b00007b00000110dd7d000278abc378000178000001cb107d00027d2a320110dd7d00027dabc37c00017c000001cb10780002782a320110dd78000278abc37800017800017d00017d00007e000001cb10010002012a32012a3201
=Reader_read_member#b872da7a 5c1a2f31 16384 abc3800002803e80802a3201abc380000080000001000001
=Reader_read_member#ef097991 5c1a2f31 131072 abc3800002803e80802a3201abc380000080000001000001
=Reader_read_scale#5e1aee50 ced0cc0d 2048 10dd802a3201abc38000008030fd01
=Reader_read_scale#9c2da600 ced0cc0d 2048 10dd802a3201abc38000008030fd01
=Reader_take_back#5a4a2103 5d097109 16384 447980f08080000101000080
=Reader_take_back#b02ade7d 5d097109 8192 447980f08080000101000080
=key_of#4c783466 8b650b88 131072 10dd801b748057ce8000010100028046ba8034508057ce80000101000280c64180bb340100010110dd802a3280585b011b7401ee1201000101bb340130fd01
=parse#1bc960da 116a2b02 2048 d15a800001800002803e80011b7401cb10012e1601253e0100020100010100018010dd80000101000180000180000288000180abc387bb348700018010dd8700018700018000018710dd88abc387000187000001abc380000080000001
=parse#d2d90cfc 116a2b02 2048 d15a800001800002803e80011b7401cb10012e1601253e0100020100010100018010dd80000101000180000180000288000180abc387bb348700018010dd8700018700018000018710dd88abc387000187000001abc380000080000001
=reader#04012b81 62aef67a 2048 30fd80
=reader#bccf3fd3 62aef67a 2048 30fd80
@./src/limbs
=Limbs_compare_for_Form#81e96435 3d9327c1 65536 9a28800001807d970110dd80000101000280cdcb017d97800001800002800000733e808000007f00007d
=Limbs_from_halves_for_Form#3317127b 5d08f589 524288 436c80
=Limbs_halves_for_Form#e2c1dca9 772ad379 65536 ce8c80
=Limbs_high_half#c1b4ac3c f5c137e4 131072 1ad280
=Limbs_is_odd_for_Form#5535a9aa 6d2e9e54 16384 c8e480
=Limbs_is_short#1d9c17f3 c6695464 2097152 10dd80fcdf80000001
=Limbs_is_zero_for_Form#de4238b8 74914502 524288 3e808010dd80fcdf7c00007f
=Limbs_low_half#3fd91dff f5c137e4 1048576 1ad280
=Limbs_minus_for_Form#993ee829 65965512 65536 3e8080000001000080
=Limbs_plus_for_Form#6c5b17d8 3629fc9c 524288 ef6980000001000080
=Limbs_power_of_ten_for_Form#9a63bcb7 00000000 524288 000080
=Limbs_small_for_Form#fda069a2 bf9201f2 262144 3e808010dd80000080000074
=Limbs_subtract#e82f692b cad7507a 65536 a11280
=Limbs_sums_for_Form#9db3747d d00f37b9 32768 2f9f80
=Limbs_times_for_Form#9d7893aa 7cf75ad1 262144 3e80803e80802a328075c201000001000001
=Limbs_times_over_for_Form#a2db6629 fb70e1dc 262144 3e80803e80803e8080d81b800001017c148010dd80abc380000101dbd38010dd8025c98000000130fd01
=Limbs_times_small_plus_for_Form#277897ca 6ef4aa23 524288 151c803f5280c29601000001000001
=add_limbs#8ea51402 42d3516e 2097152 1b9980f08071b78280
=add_up#f7b03a90 bb8182cc 32768 0001801b7483a83b811b748f75068f00018e40668f825181825181000181000001000001000080
=carry_out#8021fbe1 97f7cd8f 4194304 384d80
=from_word#f1e2d593 db46ca66 524288 bd6b80
=mul#adf9ebbd ef9f6dd7 2097152 656380
=short_product#0842fb0e 2c9a3593 262144 c61a80
=subtract_limbs#7e607a94 a24dafa0 262144 ec0d8071fc01f08080c7c680
@./src/main
=runs_of#033fcb41 735d7177 2 0001801b7485585b851b749370f69300018d8ef693585b85779193bb3485000080
@./src/outline
=Outlines_find_lines#e83a702f 67884baa 8192 0001801b748e1b748e00018e1b749a46ba9a38b990e0409a31918e1b7492b33291bb348e1b748eb33283bb348e1b749a3b209a38b97ee0409a59508ebb348efcdf80
=Outlines_read#ba5dee1a 62aef67a 8192 30fd80
=describe_lines#b4bef89e 2c2fbd3d 8192 0001801b748f27898f1b749a74ac9a38b990e0409ab52e8f1b749bfcff9b38b99ae0409b7e9c901b749acb109a38b999e0409a6c488f000080
@./src/quick
=Reader_finish#8ef8a6b7 3984f097 32 dbd3801b748f22738f0001801b749138aa91000080
=Reader_finish#b9574437 3984f097 32 dbd3801b748e22738e0001801b749038aa90000080
=Reader_read#a00203ac 41759dab 512 00018093a28912e38893a288cdcb880000010000010001801b7482abc38093a280cdcb80000001000001000080
=Reader_read#b3e8f681 41759dab 32 00018093a28e12e38e93a28ecdcb8e0000010000010001801b7482abc38093a280cdcb80000001000001000080
=Reader_read_block#1b278e91 a4ebf42c 8192 abc380abc301bb3401000101abc301abc3018c8901000001000001d26080642477abc37700017759da8b000080d5818babc38b00018b000001bb348b000001000001
=Reader_read_block#8e9bd513 a4ebf42c 2048 abc380abc301bb3401000101abc301abc3018c8901000001000001d26080642401abc30100010159da85000080d58185abc385000185000001bb3485000001000001
=Reader_read_other#e786585a c35d0edb 16384 815980a3b8816d3c7e00017c1b748867928838b901e04088a3b87c00017c1ebc7cbb347c585b7100017c00027e00007c5a3d7c2dbb7fabc37f10dd7f10dd7e10dd7e000001abc37e4b0d7e00017e1b748a67928938b901e04089a3b87e0001011ebc7ebb347e585b0100017e00027e585b7e10dd7ec93b7ec93b7100027e00017e00017100027efc727efc727100007e00000100007d000001000001
=Reader_read_other#fee75e82 c35d0edb 262144 815980a3b8806d3c7b0001781b748467928438b96ee04084a3b87800017a1ebc78bb3478585b6e00017800027b0000785a3d7a2dbb80abc38010dd8010dd7e10dd7c00007babc37c4b0d760001761b748367928238b901e04082a3b8760001011ebc76bb3476585b01000176000276585b7610dd76c93b76c93b6e00027600017600016e000276fc7276fc726e00007600007c00007e000001000001
=accept_lines#16dd341a 8f4a545c 16384 0001801b748ad15b8a00007f5a0f8a00018a1b749667929638b901e04096a3b88a00017c1ebc8abb348a585b8000018a00028abb348a00007c00007b
=accept_lines#c7d0295f 8f4a545c 262144 0001801b7485d15b850000805a0f840001841b749067929038b96de04090a3b88400017a1ebc84bb3484585b7a000184000284bb348400007a000075
=as_text#cb09c953 226fa55c 262144 abc380000080000001
@./src/race
=arithmetic#4d013d1f 9f56ef05 16384 abc3802a3280000001
=arithmetic#b06de667 9f56ef05 16384 abc3802a3280000001
@./src/reading
=read_in_chunks#39b5ceab 7fafc808 8 585b80abc38a1b748aabc38a00018abb348a10dd8aabc38000010100018000018000018aabc38a00028a8251800000802a320110dd8a44e701bb348a2a3201000001
@./src/report
=Report_add_piece#1f6a77e9 e7096166 8192 10dd8000007d8e807f
=Report_add_piece#db5ce583 e7096166 8192 10dd8000007c8e807f
=Report_allocated#60e0a314 59304aae 16384 10dd80000080000001
=Report_allocated#928af479 59304aae 8192 10dd80000080000001
=Report_piece#1cd45e6c 4f99c18e 8192 2a3280
=Report_piece#d31f614f 4f99c18e 8192 2a3280
=Report_piece_count#7c0b42db a387c77c 2048 10dd80000180f9e580
=Report_piece_count#96904b3b a387c77c 2048 10dd80000180f9e580
=Report_piece_size#35c53f95 af44c240 2048 10dd800000012f3580
=Report_piece_size#e4124b5b af44c240 4096 10dd8000006f2f3580
=Report_split_name#223b2ddf 445fd2eb 8192 10dd8000007d54c97f
=Report_split_name#e2a3e34e 445fd2eb 8192 10dd8000007c54c97f
=accounts_table#06e81b05 33ae30ce 4096 0001801b7489a3b8899e658800017e585b8810dd8800018800017eabc388585b8800017e000188bb348900038000017e00017e2a3280000001
=accounts_table#083939f0 33ae30ce 4096 0001801b7485a3b8849e658200017e585b8110dd8200018100017eabc382585b8100017e000182bb348400038000017e00017e2a3280000001
=fraction_width#02c8de05 426fe8fd 524288 abc38000018000017842c980
=from#73ae63a4 621085b3 2048 0001801b74830001821b748410dd84000182bb3482000101000282585b82bb3482ba8a801b7482bb3480000080
=from#ebeb4ada 621085b3 2048 0001801b74830001821b748a10dd8a000182bb348a00016d000282585b82bb3482ba8a801b7483bb3482000080
=lay_out#99fbc31a ecf50e1f 16384 0001801b7483988c821b748910df8910dd82000101cb1082585b700001821b7486000285000101000285cdcb017d978500028500016dbb348500018210dd820001820001821b7489f9e189bb348243af801b7487c64186000080
=of#1ba41ffa 9f56ef05 2048 abc3802a3280000001
=of#cdc768b6 9f56ef05 2048 abc3802a3280000001
=printed#4cde4a18 04d542d4 2048 abc38049c9800001801b7484c64183000080837f6f2b1f6fc0746f2a326f2a32012a32012a3201000001
=printed#6edbd764 04d542d4 2048 abc38049c9800001801b7484c64183000080837f6f2b1f6fc0746f2a326f2a32012a32012a3201000001
=totals_table#2f80f3db cad7507a 2048 a11280
=totals_table#a12add27 cad7507a 2048 a11280
=work_out#3254f48c 1faf65ce 2048 cb1080abc36fabc36f00006f000101000101000101abc380abc380000080000001000001
=work_out#e6d1c690 1faf65ce 2048 cb1080abc36fabc36f00006f000101000101000101abc380abc380000080000001000001
@./src/roster
=Roster_add_table#3e568911 710eebba 4096 b23d801b7480eddc0102c380c8d1800d73800000010001011b740151cc01cb1001cb1001585b01ff8201f08001f20501f3d301000101585b0122d901eb1d80cb1080cb1080585b01ff8280e2bf80f20580f3d301000180585b6d2a3280
=Roster_add_table#d5a2c1a2 710eebba 8192 b23d801b7480eddc0102c380c8d1800d73800000010001011b740151cc01cb1001cb1001585b01ff8201f08001f20501f3d301000101585b0122d901eb1d80cb1080cb1080585b01ff8280e2bf80f20580f3d301000180585b6e2a3280
=Roster_table_size#30c3fc90 63eea21f 2048 a26b801b7480eddc01b2a980
=Roster_table_size#a213e5e9 63eea21f 4096 a26b801b7480eddc01b2a980
=cell_of#e9f05844 eff86cd8 8192 3e8080000080d15a01f08001000201c06d011b7401cb10012e1601253e01000201f0800100010110dd010001010001012a3201
=is_plain#2031e167 c3195330 131072 10dd801b748057ce8000010100028046ba8034508057ce80000101000280c64180bb3401000101fcdf80
=of#4a1ea392 d5a63e66 2048 0001801b748c1d5e8c95e3801b748c65a58ccb108ccb108c585b77ff828ce2bf852b138cf3d30100018c585b7c00018c1b74800001803e80800001801b748cbb348c10dd8000016bcb1080585b720001801b7484000283000101000283cdcb017d9783000283000180bb348300018010dd8000018061f6801b748c81698c0000800001011b7401c641010001011b7401bb340110dd01000101cb1001585b010001011b7401000201000101000201cdcb017d9701000201000101bb340100010110dd010001010001011b74012c93010001011b7401377601000001
=of#77277ca3 d5a63e66 2048 0001801b74851d5e8595e3801b748565a585cb1085cb1085585b01ff8285e2bf832b1385f3d301000185585b010001851b74800001803e80800001801b7485bb348510dd80000101cb1080585b6f0001801b7484000283000101000283cdcb017d9783000283000180bb348300018010dd8000018061f6801b74858169850000800001011b7401c641010001011b7401bb340110dd01000101cb1001585b010001011b7401000201000101000201cdcb017d9701000201000101bb340100010110dd010001010001011b74012c93010001011b7401377601000001
=part_width#ad365ea1 d3bb7147 8192 93f980
=part_width#cef00296 d3bb7147 8192 93f980
=put_column#1c0ad8e3 b98faa7a 16384 cb1080cb10790001791b748c6cbc8c3d0c8c000001000179cb10801b74800001801b748d6cbc8d3d0c8d0000010001800001011b74017303013d0c01000001000101000180000080
=put_parts#5a59c617 92eb57c1 4096 0001801b74882fb287cb1087cb1087585b01ff8287e2bf87f20587f3d301000187585b803f7e87000080
=put_parts#f9126dd0 92eb57c1 8192 0001801b74902fb290cb1090cb1090585b01ff8290e2bf90f20590f3d301000190585b823f7e90000080
=put_text#8679046e 8c300fbc 32768 773580
=title_of#7b9f8c8e 2e635716 16384 04ba80
@./src/shape
=Queue_flush#6172dbe8 c4cb1c52 32768 0001801b74820001821b748a65638a1b748ac8f98a54c882bb34800001801b74820001821b748a65638a1b748ac8f98a54c882bb3480000280585b7a585b80000080
=Queue_flush#b902b358 c4cb1c52 65536 0001801b74820001821b748a65638a1b748ac8f98a54c882bb34800001801b74820001821b748a65638a1b748ac8f98a54c882bb3480000280585b77585b80000080
=Shape_into_batch#16dbf385 4f99c18e 8192 2a3280
=Shape_into_batch#651124e0 4f99c18e 16384 2a3280
=field_of#2c813689 639ee2e6 16384 d91e801b7401cb10012e1601253e013e80801b7401cb10012e1601253e01abc3805c2b80000001abc380bb348000010110dd8000018000010110dd80b7f38010dd809ba980000001
=field_of#61895c92 639ee2e6 131072 d91e801b7401cb10012e1601253e013e80801b7401cb10012e1601253e01abc3805c2b8000007eabc37ebb347e00010110dd7e00017e00010110dd7eb7f37e10dd7e9ba97e000001
=free_digits#91a199fb 967a6dcb 131072 0001801b7486d07885cdcb85000180000285000185bb3485000080
=last_bytes#1ad8dafa 114c4c4e 262144 83cd80
=of#102be9b4 274dc57e 8192 e34e80000001e9b4801b7401cb10012e1601253e013e80801b7401cb10012e1601253e0143af800001851b748710dd8710dd8510dd8510dd85253e85000287bb348410dd8500018054c885bb34801b748510dd8510dd8510dd8510dd85253e85000285000101bb3485000180bb34848644855a6485bb347f9def8410dd0110dd0110dd01253e01000284000184bb340100017fabc373bb347300010100018510dd85cb108586b9851b748557ce8500010100028546ba8434508457ce84000101000284c64101bb3484000180a6b98500017f10dd8510dd848ef68277b4820000010001850000012a3280
=of#6b321af9 274dc57e 65536 e34e80000001e9b4801b7401cb10012e1601253e013e80801b7401cb10012e1601253e0143af800001851b748710dd8710dd8510dd8510dd85253e85000287bb348510dd8500017a54c885bb347a1b748010dd7f10dd7f10dd7f10dd7f253e7f00027f00016fbb347f00017abb34858644855a6485bb34809def8510dd0110dd0110dd01253e01000285000185bb3401000180abc380bb346d00018000018510dd85cb108586b9851b748557ce8500010100028546ba8534508557ce85000101000285c64101bb3485000180a6b98500018010dd8510dd858ef68277b4800000800001850000012a327a
@./src/shares
=Parts_get#603665b2 3c3980c7 1048576 ce7f80
=Parts_get#c6adc0a8 3c3980c7 65536 ce7f80
=Shares_split#0f064729 04f7bd7a 32768 abc380000380585b80585b76000080000001000001
=Shares_split#afa4fd0a 04f7bd7a 32768 abc380000380585b80585b01000080000001000001
=of#069d7ca8 a60fc9b0 16384 0001801b7485c75e84585b801b748510dd84000183abc382000182abc384bb34840000010000013e8080000001abc380cb10800000010001801b7485abc384bb3484000001000080
=of#98a5272d a60fc9b0 16384 0001801b7487c75e87585b801b748710dd87000186abc382000182abc387bb34870000010000013e8080000001abc380cb10800000620001801b7487abc387bb3487000001000080
=split_by_large#895dd536 83a0515a 1024 0001801b7493abc393abc393bb34930000010000010001801b7493bb3493585b801b7491825191efc491bb3491000001000080
=split_by_small#5603cc75 1dd621ca 32768 79ad80abc380a50d801b7488001188bb3488000001000080000001000001
=split_by_small#8b364653 1dd621ca 32768 79ad80abc380a50d801b7488001187bb3487000001000080000001000001
@./src/wide
=Wide_compare_for_Form#e423bb0b 20d9c0c0 4194304 10dd800001807d970110dd80000101000280cdcb017d978000018000028000007f3e807f00007300007f
=Wide_from_halves_for_Form#73bf7f70 0ead518a 2097152 018080
=Wide_halves_for_Form#5813bdd5 7ad68145 524288 10dd801b74803f5280910a5d5cd95d000001
=Wide_is_odd_for_Form#aea1e0f5 6d2e9e54 16384 c8e480
=Wide_is_zero_for_Form#cf01f89f 4f99c18e 1048576 2a3280
=Wide_minus_for_Form#2abeb157 aefcbbd3 2097152 dc448000016cc82d8010dd8000008000006c
=Wide_plus_for_Form#31b762fe 624efc5e 2097152 54ae8000010100018010dd802a3280000001
=Wide_power_of_ten_for_Form#9bbac8b0 00000000 524288 000080
=Wide_small_for_Form#5c15c17d a920db5a 2097152 10dd80cb1080909d80c93b8000017110dd80c93b8000017110dd803e8080000180000165000180000171000080000001
=Wide_sums_for_Form#b0b29516 d00f37b9 65536 2f9f80
=Wide_times_for_Form#7caec68f 9f56ef05 524288 abc3802a3280000001
=Wide_times_over_for_Form#759e129b 310d4a82 1048576 abc380b2a1800001013c39802a7280388780d0b101d5d4802e8c01000101e901011ef1017e9801f60501000101000201000101d0ec0110dd802a5d8000010100018043af0110dd80abc380000080000001000001
=Wide_times_small_plus_for_Form#58cfd280 70eb2bda 1048576 242180000080514c012a3201000001
=add_up#9d12cd89 2c139baf 65536 0001801b7482a83b801b748dd2608d00018c692e8dabc380825180000180000001000001000080
=if_it_fits#351bbc11 72fe2326 4194304 10dd800001017d978010dd80000180000201cdcb017d9701000101000280000080000001
=multiply_add#b2535a77 78854e2a 1048576 dce880
@extra/timing/timing
=Bench_run_round#31188b6c 055506f8 64 8251801b74803248010001803e80807a29805a5780dbd375cb1080d71080000001000180585b801b7480bb34015faa801b74900001901b7492cb1090cb10901b7490abc39000019000010110dd904e1d90000101bb349007c78010dd80000280a8ff80585b771b74801b7475000280e87680000080000001000001
=Bench_run_round#4a4185f6 912882e3 8 8251801b74803248010001803e80807a29805a577fdbd37bcb1080d71001000001000180585b801b7480bb34015faa801b749f00019f1b74a1cb109fcb109f1b749f4e1d9fbb349f8fb680a8ff7f585b7b1b74801b7401000280e8767f000080000001
=Bench_run_round#7fd044da 055506f8 64 8251801b74803248010001803e80807a29805a5780dbd375cb1080d71080000001000180585b801b7480bb34015faa801b74900001901b7492cb1090cb10901b7490abc39000019000010110dd904e1d90000101bb349007c78010dd80000280a8ff80585b771b74801b7475000280e87680000080000001000001
=Bench_run_round#84c89055 055506f8 64 8251801b74803248010001803e80807a29805a5780dbd375cb1080d7108000007e00017e585b7e1b747ebb34015faa7e1b748a00018a1b748ccb108acb108a1b748aabc38a00018a00010110dd8a4e1d8a000101bb348a07c77e10dd7e00027ea8ff7e585b761b747e1b747300027ee8767e00007e000001000001
=Bench_run_round#fbf439ca 055506f8 64 8251801b74803248010001803e80807a29805a5780dbd375cb1080d7108000007e00017e585b7e1b747ebb34015faa7e1b748a00018a1b748ccb108acb108a1b748aabc38a00018a00010110dd8a4e1d8a000101bb348a07c77e10dd7e00027ea8ff7e585b761b747e1b747300027ee8767e00007e000001000001
=Case_compare#7e10827f 931f62a5 4 0002801b74801b7401dbd3013e80803e80800000010001801b748bcb108b1b748b10dd8b10dd012ff78b00018bbb348b10dd800000014670800001011b74011b7401bb3401bb3401909d010000010b6f800001011b74011b7401bb3401bb3401909d01000001000080
=opaque_zero#95e35e1c 226fa55c 512 abc380000001000080
=passes_to_fill#7415215a 072aa969 256 cb108000007628da80dbd3805add8054c8801b7480186101cb10801b7480186180cb1080cb1080000180000101585b0110dd80000180000080
@std/clock
=FineClock_nanos_door#e4588418 aa1e6d50 2048 d15a80b78280000001
@std/cores
=Deal_deal#022c4a10 3de78db5 256 abc38004ba7e10dd7ecb107e0002761b747400007200007574467e3a2f0100017e00027e61127e00027e00027e10dd01000001caa97e
=Deal_next#9fa3dc07 000849f8 512 95c680585b7de4257d585b0100017d00017c00028013757f00028000027f00017b585b7f00028010dd7f10dd7e585b7b10dd80000172000080000001
=Deal_store#9e507e1d b356655b 128 0002800001019e6880cb1080d02980000101000101000080
=Deal_take_turn#570de8a9 75892b6a 256 10dd80cb108000006e0001801b748110dd811b7481da0c8183b87e00018010dd8000007e00007e
=add_results#5becc880 c05ef44c 128 dbd3801b748022737a0001801b7480f0808000010110dd80abc38000018000010110dd8000018000010110dd802a320110dd8000027a585b77585b7a000101000080
=compute_item#a4093064 23d1f139 128 00038000000110dd8067450110dd80cb10801b74800001801b748710dd86585b7810df8610dd80000180000101000101000080000001000001
=fold_share#28cb0038 52e74161 8 00018010dd8b585b8b00018b00028c585b8c84d98c585b87585b7d00038b585b89abc38900010110dd8910dd8900018910dd0110dd01585b0100018900018900018b000001000081
=memory_left#7b39e124 7d56c68a 512 3e808000010100018010dd803e808000010100018010dd80000180c77580000001
=reset_canceled_waits#7f97f956 c1d04584 512 3e8080585b01000080
@std/hint
=cold_path#9b73da66 00000000 65536 000080
=no_inline#bdc64ade 00000000 524288 000080
@std/io
=File_read_at#368c963d 85be25af 512 abc38000008004ab01
@std/prelude
=Bytes_find#318fd9d7 304e1fde 2097152 1b74801b747f10dd7a000174ee00797fbb7f00017f1b748710dd8738b981e04087cad97f00017aa8bc7e71fc7aae927e00017fbb347f1b748710dd8738b97ae040875f7b7f31057af5787e00017abc7f7d702701000101000101000080
=Bytes_find_by_lanes#c5cb509b 203b18ad 256 10dd80000080c78a7900000110dd79909d79abc30110dd01cb10011b740110dd013116016a690100010110dd016a6901000101000201000001000001bfb479bb3401cb1079585b01ef2a795da0791b748092fc7f38b901e0407ff080791b748092fc7f38b901e0407f62bd791b748092fc7f38b901e0407ff080791b748092fc7f38b901e0407fb71579cb10010001011b740192fc0138b901e04001f080011b740192fc0138b901e0400162bd01000101000179a83b79a3b879fa750134500110dd013116016a690100010110dd016a6901000101000201cb1001cb100100010100020110dd010001019a620100017910dd7900010110dd79000179abc301000101000101000079
=Bytes_find_in#3f42f744 dd8dc734 131072 1b74801b748010dd8000016dee00807fbb770001801b7488b75d88000188000101cfde8838b97ae04088cad980000180a8bc7771fc5fae9277000180bb34011b7401b75d01000101000101cfde0138b901e040015f7b01310501f57801000101bc7f01702701000101000101000080
=Bytes_find_last#6553af4b 5760d688 512 1b74801b740110dd01000101ee000154c0010001011b740110dd0138b901e04001cad901000101190f01f0800171fc01cb100100010100010110dd0110dd01000001000001000001f08080bb34821b748a10dd8a38b980e0408a5f7b8256e68000008000000110dd7f0000011b747f725d01c4217f00017f
=Bytes_is_utf#36479d57 28170a05 262144 abc3800000802a326d
=Bytes_parse_digits#83df6be4 a61ca838 4096 10dd8010dd801b7480000101abc38000018000010110dd800000802a3201
=Bytes_parse_digits_max#2b09fc57 756fce95 4096 abc380cb1080000080000001000001
=Bytes_quick_int#93b3fae6 a5684235 4096 10dd801b7480000001cb108033ef801b74801b748000010159408010dd803f52802a3201
=Bytes_span#d5b3fbc9 3cd1e861 262144 1b74801b748010dd77000101ee00777fbb800001801b7488b75d88000188000101cfde8838b901e04088cad980000180a8bc0171fc01ae9201000180bb34751b747eb75d7d00017d000101cfde7d38b901e0407d5f7b75310501f57875000173bc7f7370270100010100010110dd8000010100018010dd80662b800000802a3201
=Bytes_utf#caf78742 65965512 262144 3e8080000080000001
=Int_ilog#9ca84a9e b5b46cba 262144 9fb080
=Map_find#45acec47 8c3a0502 131072 1b74800001791b747b000279000101bb347900017900007978a58010dd80585b8043af01000180abc301585b0143af0178a501abc30100010100010100000124e780d26063c93b01000163a3b880000177000180000480000001000080825177000101000177000077000001
=Map_find#4aeaa529 8c3a0502 256 1b74800001801b7483000283000180bb348100017500008078a50110dd01585b0143af01000101abc301585b0143af0178a501abc30100010100010100000124e701d26001c93b01000101a3b801000101000101000401000001000001825101000101000101000001000001
=Map_find#d7c2cc5b 8c3a0502 131072 1b748000017e1b747f00027e00017dbb347b00017900007e78a57e10dd7e585b7e43af0100017eabc301585b0143af0178a501abc30100010100010100000124e77ed26079c93b79000161a3b87d00017500017d00047e00007900007d825175000101000175000075000001
=Map_find_room_by_probing#74ce8cbc 83fbf4f0 8192 0f7880585b7478a580585b8043af014a6d8078a56f46ba6f00006fabc380abc301585b0143af01585b010004800000010000802a3201000001
=Map_find_room_by_probing#df00bf61 83fbf4f0 4096 0f7880585b7778a580585b8043af014a6d8078a57446ba74000074abc380abc301585b0143af01585b010004800000010000802a3201000001
=Map_increment#54e53580 012e393c 256 abc3801b7401000101000101dee201bb340100010110dd01000101000101585b80000080
=Map_new#344ac95b 00000000 4096 000080
=Map_new#52cf722f 00000000 4096 000080
=Map_position_or_insert#ef38f459 3e30ce52 131072 abc38000007e733c7e
=Map_probe#53ab23bc ff391fb3 16384 43af801b7480aad68078a5800001011030801b7480000080000001d2606c3f52013f7e6c000001
=Map_probe#c19300c3 ff391fb3 8192 43af801b7480aad68078a5800001011030801b7480000080000001d2606c3f52013f7e6c000001
=Map_put#c3b424f0 ab9f33e2 65536 cb10802a32011b748000017b1b747e00027d000101bb347d00017b10dd7b0001011b747b00017b78a57f10dd7f585b7f43af0124e77fd26063c93b01000163a3b87f00017700017f10dd7f00010110dd7f1b747f00027fc4537964527f00027f00017fa38f770001010001770005800001018cf57f00bd77000180000080000001000001
=Map_put#f6a83158 ab9f33e2 131072 cb10802a32011b74800001791b747b000279000101bb347900017910dd790001011b747900017978a58010dd80585b8043af0124e780d26063c93b01000163a3b88000017700018010dd8000010110dd801b748000027fc4537a64527f000280000180a38f770001010001770005800001018cf58000bd77000180000080000001000001
=Map_set#5006a091 ab9f33e2 256 cb10802a32011b74800001801b7483000281000101bb348100018010dd800001011b748000018078a50110dd01585b0143af0124e701d26001c93b01000101a3b80100010100010110dd0100010110dd011b7401000201c45301645201000201000101a38f010001010001010005800001018cf50100bd01000180000080000001000001
=Set_add#a946ac48 28170a05 131072 abc3800000012a3280
=Set_new#ab877073 4f99c18e 4096 2a3280
=Set_put#a30a9257 738c4209 131072 136280
=Size_where#7fc29975 ab021bcf 65536 cb1080cdcb80000080
=Slice_all#0a8a0a7e 61b99973 16384 0001801b74858e5284bb3484000001000080
=Slice_all#ab40ad98 5d486a3b 2048 0001801b74853e8085bb3485000001000080
=Slice_all#ac726711 a11967dc 1048576 0001801b7484cb1083cdcb83000101000283bb3483000001000080
=Slice_all#b83db770 61b99973 16384 0001801b74878e5287bb3487000001000080
=Slice_all#c6ea5d32 5d486a3b 2048 0001801b748c3e808cbb348c000001000080
=Slice_all#ce7b913b 6e84096d 2097152 0001801b7486cb10857d9785000101000285bb3485000001000080
=Slice_are_runs_mixed#8e5bc8f8 1d45de3a 65536 ec0e801b74801b7401000076ad4a8056778000006f
=Slice_best_simd#68bc7915 89691481 64 43af8054c88e1b74986d9798cdcb017d9798000298bb3488000198bb3498bb348ef080801b748a00028acdcb017d978a00028a00018100018abb348a1b74886d9788cdcb017d9788000288bb3481000188bb34881b74866d9786cdcb017d9786000286bb347d000186bb34861b7486000286cdcb017d978600028600017ebb3486000080
=Slice_bucket_for#803720f9 a2284a4b 32768 c641801b7484759f83000080
=Slice_copy_each_from#f74a54c2 47e387cb 8192 585b801b7489bb3489000080
=Slice_find_in_long#b5bc8f90 e044661a 131072 0001801b748010dd80000180bb3479000101000080
=Slice_insertion_sort_by_shifts#339021a2 07c0af7c 128 585b801b7488c22b88f080871b748ce8de8cf0808b000187bb3488000080
=Slice_join#2be6c29d aff00d68 4096 0001801b7484cdd2830001801b74841b748310dd821b7482000182000101000182bb3483000080
=Slice_leading_run#8988c36d 96c3c612 16384 1216800000010001801b7482e79282000180bb347f0001631b748000007e00017e1b747fe7927f00017ebb347c00010100007e
=Slice_merge#389563f0 7fe25ae1 32768 585b80000282ecbf821c09801b748b23808b54c88054c88030fd01c5ef801b74830001821b748837cd883f7e883f7e82171680585b79000080
=Slice_merge#bbd17166 3778cab7 32 585b80000282ecbf821c09801b74871fce8754c88054c88030fd01c5ef801b748100017f1b74831b74833f7e833f7e7f171680585b7b000080
=Slice_merge_pass#635a699e 7c90239d 65536 585b801b7483821f82cb10826bcc7f0001820002821b7482585b7e000182000282d7108295b881000282585b78d71082585b7d95b8811b748813fe8746ba812a7e81000101000281000181585b01000181000182bb3482000080
=Slice_merge_pass#89f93227 d01e3630 32 585b801b7484821f83cb108286e27f0001820002831b7482585b7f000182000283d7108295b880000283585b7ed71082585b8095b8801b74855cc48546ba802a7e80000101000280000180585b01000180000182bb3483000080
=Slice_merge_sort#0bd80578 2cabcacb 1024 585b801b7488c9de88d710800001801b748f4e668ffeff8f585b7900018f0001801b74830001821b748874218854c888d12b880001880001010002880001011b748bf0738a00018800018895b882000080
=Slice_merge_sort#8aefcd94 cd4924c4 8 585b801b74870a4086d710800001801b74884e6687184587585b800001870001801b74820001801b748274218054c8801716800001800001010002800001011b7483f0738200018000018095b880000080
=Slice_order_first_run#e461ce0d 4642c469 1024 1216800002802a3280
=Slice_reverse_first#fd00f2da 52a62a5a 1024 16ba801b7480227301000080
=Slice_sort_values#0c34aa84 83380a5d 1024 cb1080585b01e5a6801b748012168000016a1030801b748783b387585b8710dd871b74806d17807d970147808093a2881b74881b748810dd8810dd80000280000180cb0888c22b8800018892a388674c010002010002010001010001011b748000018043af0100018000010110dd80585b800001011b7401345001ca7701af4a01000201585b01bb340100010100018046ba800001800001010001011b7401585b011b7401df920110dd01000101ba8a01bb3401000101000101000080
=Str_char_count#bf2015fa 74758c23 524288 001980
=Str_lines#a9b074aa 76772b69 16384 cb10800001800002803e80011b7401cb10012e1601253e0100020100010100018010dd802a32012a3280
=Str_lower_ascii#e402fce6 4f99c18e 131072 2a3280
=Str_next_char#c6de41f8 e8b362df 524288 10dd800000741b74803f528075c2011b7401cb10012e1601253e010002010000012a3201
=Str_pad_end#913f5b29 eb625d66 262144 e0f6801b7480bb3479000080
=Str_pad_start#b9e7c8a3 0ed16b6d 262144 54de801b7480bb3401000080
=Str_repeat#9d9cb531 f618b3a3 1048576 cb108000007e10dd7e1b747e00007e9f7f0195b80100010110dd010001018611010001010001015716011b7401a0f401000101000101000001
=Str_split_lines#8c74f46c 59ceef8d 16384 00018010dd88abc388bb348800010110dd88000101cb1088f08088000288c06d011b7401cb10012e1601253e01000201f0800100018810dd8800010100018800018810dd88000188000080
=Str_trim_end_chars#481b9cee 59dc4429 131072 0001801b748154c88157ce8100016a000281f0807d000080
=Text_add_any_int#d4608b4b bc03e0ef 131072 49ce801375011b7480380e7e0b6f7e1b747d27897a40617cb39c7d1b747abd3f7a57bf0136e1011b7401278901e88f01c67301b39c7a
=Text_add_int#b94fedba f617a545 262144 cb10801b7480271f7d585b7f000080
=Text_lower_after#8df804d4 cff5685e 131072 0001801b74866792854ee37bbb3485000080
=Text_lower_from#e05ea830 4f99c18e 131072 2a3280
=Text_push_char#36f18d59 bf7107e5 512 af20803f52809e7b01ff73011b7401ff7301609c01000101000001
=add_cell#e222fd5b f94887c0 262144 00bd8046ba801886808251702a3270000001
=ascii_prefix_size#0c0b6378 aeaa3175 262144 cb108030fd721b74801b747c10dd60000101ee00607fbb7c00017c1b7484cb108438b901e04084cad97c00017ca8bc0171fc01ae920100017cbb34821b748acb108a38b96ae0408a5f7b82310568f5788200017fbc7f8070270100010100010110dd80000168000180000080
=ascii_set#995c2980 cd638007 524288 0001801b7482f2af80000080
=build_table#c4df3f67 59939b62 256 43af801b748010dd8010dd8000010110dd801b747f585b7d1b748310dd83585b8343af01bb3483585b801b749212e3923f7e9210dd80f43580bb34012a3201
=build_table#dfb6d506 59939b62 128 43af801b748010dd8010dd8000010110dd801b7480585b7a1b748110dd80585b8043af01bb3480585b801b749512e3953f7e9510dd80f43580bb34012a3201
=cell_of_entry#2c7c7fca 3885f9b4 1024 3e80803bab0120c1800002800001011030800001801b74856a558500008000028599c701fc4785bb3484345080bb34803c80010001800001857a0285000001
=cells_for#2e12c130 18dfdc31 256 585b801b74831b7483000276c45383645276000283bc9382000080
=choose_index#ecc84296 f7564351 4194304 277280
=count_first_bytes#ed483580 6053d2a7 524288 0001801b7485909d84bb3484bb3484000080
=digits_to_ascii#dd655fda 268d4c75 262144 e8a1801b7486719c86000080
=eight_digits#3a62d901 e686137c 262144 0e9c80
=empty_proof_only#84a85548 00000000 262144 000080
=empty_proof_only#c39013fd 00000000 32768 000080
=empty_table#c4ae253a cb5e209e 256 70278000017f000080
=fill_cell#cae1a22a 3f90226a 16384 3e808000000115bd80
=first_index_in_long#f26f7ff3 7cfafb2c 2048 f080801b7488bb34881b7492746192000288000180bb3488bb347a1b748474618400027a00017200017a10dd8000007abb34841b748caf208c38b982e0408c5f7b84d5e680f57883000001319983
=four_digits_to_ascii#121f4ab4 35a24ced 131072 71f8801b7485719c84000080
=needs_larger_table#a3ba8fd3 87bdb215 16384 197980000280c45377645280000080
=next_lead#27c4a160 08711906 32768 e17b8000010110308010dd800002803bab0120c180000180e76b6c99c701fc476cbb346c345001bb34013c800100010100016ccb1d6c0001801b7486a3b886e8658500028599c701fc4785bb3485345080bb34803c80010001800001857a02851b74804e748000028013756c000080
=plan_table#f67f095b 57e6c10a 256 98d48000000100000178a58000018058f580253e80000080000001
=quick_hash_native#52bdaf92 941ad7cc 524288 b3148065e501320d80ee007d1b747fa47c7c65e57cbb347c6d3f7d65e57d00017dcb107fd2e87f65e57f00017f1b746ad5ee6a65e56a00016a55c50165e50100010100016a00017fdf6680cb1001c99c017c998065e5011cd380000080
=rest_is_utf#0082ef52 8ac8f84f 512 cb1080cb1080bc8101bc8101f2b70100010154c88054c8802e168000028000028044e7801b748bae928b1b7495e8c19500028bbb348b1b749577a8958e528bbb348b10dd8b68088400018b000101000180000101000080cb1001cb1001bc8101bc8101f2b70100010154c80154c8012e160100020100020144e7011b7401ae92011b7401e8c101000201bb34011b740177a8018e5201bb340110dd016808010001010001010001010001010000010001011b74011b7401cb1001cb100146ba0110dd0110dd0100010110dd0110dd01000101183701909d011b740100010146ba0193a201cb10011b740100010146ba0193a201cb10010001010001010001010001010001010001011b7401000101bb3401000101000001
=skip_back_to#fed523ba 83c4db86 256 000180cb1080f080801b748ab1178a000280f08001000080
=u64_div_wide#9065de7e 2c9f43ee 1048576 cb1080000001858a80
=u64_mul_high#98b4209f 942dc7f2 4194304 b97480
=up_to_four_digits#4bbf96c5 61969e46 131072 aa5280
@std/system
=Disk_read_at_yielding_door#f16cd179 94ab10c6 512 60d780000180000101000101000101000101cb108010dd80cb1080cb108010dd01585b01000101000080
=OpenFile_read#705c398d 2f3177ff 512 abc3800001801b74801b748012e37610dd76bb3401000001000080000001
=OpenFile_read_once#8a5183dd c48d73f1 512 cb1080cb1080d19e800000802a32012a32012a32010000012a3201
=Stdout_write_unbuffered_door#9477b4af 8d638608 128 146480000180000101000101000101000101000101cb108010dd801b74011b7401000101000080
=append_without_marks#23e2290f 28ab4c79 16 75c280000280cb1080000180000280cb1076000176000176000280000180abc38810dd88cb1083f0808200028300020170f601c06d011b7401cb10012e1601253e0100020170f601000101585b01000101585b88000188000080000076
=has_mark#86c11b49 03c10b58 32 f080801b748610dd8646ba8146ba01000001bb3486000080
@std/u128
=U128_checked_mul#c3ca2558 dcf7e60a 2097152 a3b880a3b80100000110dd80000180000101d101801b74800000012ac580
@unicode/unicode
=cell_width#91701b51 f7ab4e2a 1048576 3e808000008030fd01
=format_table#c05846e3 eee7b587 16384 0001801b74870001861b748bd15a8b1b748b44e78a000184bb348bbb34860001801b74870001861b748bcb108b1b748b00018b12168b00010100018b2b1f8bf0808b00010110dd8b00018b085f8b1b748b10dd8b00028ba83b893e808b75c28b00018b585b0100018b42b98ba83b88bb348bbb3486000080
=is_direction_mark#ef99df96 afe25815 524288 10dd8010dd80253e80000080
=is_printable_ascii#80df8249 4f99c18e 2097152 2a3280
=shows_nothing#45b2cd27 49b0a584 524288 000180abc3803e8080000080000074
