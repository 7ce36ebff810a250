{"slate":2,"fossil":{"genome":{"pairs":[{"from_mother":0,"from_father":0},{"from_mother":2,"from_father":2},{"from_mother":1,"from_father":1},{"from_mother":2,"from_father":2},{"from_mother":0,"from_father":0},{"from_mother":1,"from_father":1},{"from_mother":1,"from_father":1},{"from_mother":2,"from_father":2}]},"youth":{"food":2,"warmth":2},"seed":766925097},"founders":[{"id":0,"origin":{"genome":{"pairs":[{"from_mother":0,"from_father":2},{"from_mother":0,"from_father":2},{"from_mother":2,"from_father":0},{"from_mother":1,"from_father":0},{"from_mother":1,"from_father":2},{"from_mother":2,"from_father":1},{"from_mother":2,"from_father":2},{"from_mother":2,"from_father":0}]},"youth":{"food":2,"warmth":2},"seed":157967267},"likeness":437},{"id":1,"origin":{"genome":{"pairs":[{"from_mother":2,"from_father":2},{"from_mother":1,"from_father":1},{"from_mother":0,"from_father":1},{"from_mother":0,"from_father":1},{"from_mother":1,"from_father":1},{"from_mother":0,"from_father":0},{"from_mother":1,"from_father":2},{"from_mother":1,"from_father":1}]},"youth":{"food":2,"warmth":2},"seed":547462454},"likeness":530},{"id":2,"origin":{"genome":{"pairs":[{"from_mother":2,"from_father":0},{"from_mother":0,"from_father":1},{"from_mother":0,"from_father":1},{"from_mother":1,"from_father":0},{"from_mother":2,"from_father":1},{"from_mother":0,"from_father":1},{"from_mother":2,"from_father":2},{"from_mother":1,"from_father":1}]},"youth":{"food":2,"warmth":2},"seed":881091090},"likeness":442},{"id":3,"origin":{"genome":{"pairs":[{"from_mother":0,"from_father":2},{"from_mother":0,"from_father":1},{"from_mother":0,"from_father":1},{"from_mother":0,"from_father":0},{"from_mother":1,"from_father":1},{"from_mother":2,"from_father":0},{"from_mother":0,"from_father":2},{"from_mother":1,"from_father":1}]},"youth":{"food":2,"warmth":2},"seed":465989809},"likeness":460},{"id":4,"origin":{"genome":{"pairs":[{"from_mother":2,"from_father":1},{"from_mother":2,"from_father":0},{"from_mother":2,"from_father":0},{"from_mother":1,"from_father":0},{"from_mother":1,"from_father":1},{"from_mother":1,"from_father":1},{"from_mother":1,"from_father":1},{"from_mother":2,"from_father":0}]},"youth":{"food":2,"warmth":2},"seed":992575112},"likeness":453},{"id":5,"origin":{"genome":{"pairs":[{"from_mother":2,"from_father":0},{"from_mother":1,"from_father":2},{"from_mother":1,"from_father":1},{"from_mother":2,"from_father":2},{"from_mother":0,"from_father":2},{"from_mother":2,"from_father":0},{"from_mother":2,"from_father":2},{"from_mother":0,"from_father":2}]},"youth":{"food":2,"warmth":2},"seed":90961587},"likeness":528},{"id":6,"origin":{"genome":{"pairs":[{"from_mother":2,"from_father":2},{"from_mother":2,"from_father":1},{"from_mother":2,"from_father":2},{"from_mother":2,"from_father":1},{"from_mother":2,"from_father":0},{"from_mother":2,"from_father":1},{"from_mother":0,"from_father":0},{"from_mother":0,"from_father":1}]},"youth":{"food":2,"warmth":2},"seed":595699488},"likeness":272},{"id":7,"origin":{"genome":{"pairs":[{"from_mother":2,"from_father":1},{"from_mother":0,"from_father":0},{"from_mother":0,"from_father":1},{"from_mother":1,"from_father":1},{"from_mother":1,"from_father":2},{"from_mother":1,"from_father":1},{"from_mother":0,"from_father":1},{"from_mother":2,"from_father":1}]},"youth":{"food":2,"warmth":2},"seed":877040129},"likeness":359}],"brood":[{"id":24,"origin":{"genome":{"pairs":[{"from_mother":1,"from_father":0},{"from_mother":0,"from_father":1},{"from_mother":1,"from_father":1},{"from_mother":2,"from_father":1},{"from_mother":0,"from_father":2},{"from_mother":0,"from_father":1},{"from_mother":2,"from_father":2},{"from_mother":2,"from_father":2}]},"youth":{"food":2,"warmth":2},"seed":668601143},"likeness":386},{"id":25,"origin":{"genome":{"pairs":[{"from_mother":0,"from_father":1},{"from_mother":0,"from_father":2},{"from_mother":2,"from_father":1},{"from_mother":2,"from_father":2},{"from_mother":0,"from_father":1},{"from_mother":1,"from_father":1},{"from_mother":2,"from_father":1},{"from_mother":0,"from_father":2}]},"youth":{"food":2,"warmth":2},"seed":303747621},"likeness":599},{"id":26,"origin":{"genome":{"pairs":[{"from_mother":1,"from_father":1},{"from_mother":0,"from_father":1},{"from_mother":2,"from_father":1},{"from_mother":2,"from_father":2},{"from_mother":1,"from_father":2},{"from_mother":0,"from_father":2},{"from_mother":2,"from_father":1},{"from_mother":0,"from_father":2}]},"youth":{"food":2,"warmth":2},"seed":113300380},"likeness":441},{"id":27,"origin":{"genome":{"pairs":[{"from_mother":0,"from_father":1},{"from_mother":0,"from_father":2},{"from_mother":2,"from_father":1},{"from_mother":2,"from_father":2},{"from_mother":1,"from_father":1},{"from_mother":0,"from_father":2},{"from_mother":1,"from_father":2},{"from_mother":2,"from_father":2}]},"youth":{"food":2,"warmth":2},"seed":164180043},"likeness":491},{"id":28,"origin":{"genome":{"pairs":[{"from_mother":0,"from_father":1},{"from_mother":0,"from_father":2},{"from_mother":2,"from_father":1},{"from_mother":0,"from_father":1},{"from_mother":0,"from_father":2},{"from_mother":0,"from_father":1},{"from_mother":2,"from_father":1},{"from_mother":0,"from_father":2}]},"youth":{"food":2,"warmth":2},"seed":583374188},"likeness":638},{"id":29,"origin":{"genome":{"pairs":[{"from_mother":1,"from_father":0},{"from_mother":1,"from_father":2},{"from_mother":1,"from_father":1},{"from_mother":0,"from_father":2},{"from_mother":0,"from_father":1},{"from_mother":0,"from_father":2},{"from_mother":2,"from_father":2},{"from_mother":2,"from_father":2}]},"youth":{"food":2,"warmth":2},"seed":922751955},"likeness":548},{"id":30,"origin":{"genome":{"pairs":[{"from_mother":0,"from_father":0},{"from_mother":1,"from_father":2},{"from_mother":1,"from_father":1},{"from_mother":0,"from_father":1},{"from_mother":1,"from_father":2},{"from_mother":0,"from_father":1},{"from_mother":1,"from_father":1},{"from_mother":0,"from_father":2}]},"youth":{"food":2,"warmth":2},"seed":384245298},"likeness":621},{"id":31,"origin":{"genome":{"pairs":[{"from_mother":1,"from_father":0},{"from_mother":1,"from_father":1},{"from_mother":2,"from_father":1},{"from_mother":0,"from_father":2},{"from_mother":0,"from_father":1},{"from_mother":0,"from_father":2},{"from_mother":2,"from_father":2},{"from_mother":0,"from_father":2}]},"youth":{"food":2,"warmth":2},"seed":968680257},"likeness":604}],"kept":[{"id":10,"origin":{"genome":{"pairs":[{"from_mother":1,"from_father":0},{"from_mother":0,"from_father":1},{"from_mother":2,"from_father":1},{"from_mother":0,"from_father":2},{"from_mother":1,"from_father":0},{"from_mother":1,"from_father":0},{"from_mother":1,"from_father":2},{"from_mother":0,"from_father":2}]},"youth":{"food":2,"warmth":2},"seed":653229822},"likeness":589},{"id":18,"origin":{"genome":{"pairs":[{"from_mother":0,"from_father":2},{"from_mother":2,"from_father":2},{"from_mother":0,"from_father":1},{"from_mother":1,"from_father":2},{"from_mother":1,"from_father":2},{"from_mother":1,"from_father":2},{"from_mother":2,"from_father":2},{"from_mother":0,"from_father":0}]},"youth":{"food":2,"warmth":2},"seed":214747644},"likeness":531},{"id":26,"origin":{"genome":{"pairs":[{"from_mother":1,"from_father":1},{"from_mother":0,"from_father":1},{"from_mother":2,"from_father":1},{"from_mother":2,"from_father":2},{"from_mother":1,"from_father":2},{"from_mother":0,"from_father":2},{"from_mother":2,"from_father":1},{"from_mother":0,"from_father":2}]},"youth":{"food":2,"warmth":2},"seed":113300380},"likeness":441}],"drawer":{"attempts":[{"id":1,"origin":{"genome":{"pairs":[{"from_mother":2,"from_father":2},{"from_mother":1,"from_father":1},{"from_mother":0,"from_father":1},{"from_mother":0,"from_father":1},{"from_mother":1,"from_father":1},{"from_mother":0,"from_father":0},{"from_mother":1,"from_father":2},{"from_mother":1,"from_father":1}]},"youth":{"food":2,"warmth":2},"seed":547462454},"likeness":530},{"id":10,"origin":{"genome":{"pairs":[{"from_mother":1,"from_father":0},{"from_mother":0,"from_father":1},{"from_mother":2,"from_father":1},{"from_mother":0,"from_father":2},{"from_mother":1,"from_father":0},{"from_mother":1,"from_father":0},{"from_mother":1,"from_father":2},{"from_mother":0,"from_father":2}]},"youth":{"food":2,"warmth":2},"seed":653229822},"likeness":589},{"id":20,"origin":{"genome":{"pairs":[{"from_mother":0,"from_father":0},{"from_mother":2,"from_father":2},{"from_mother":0,"from_father":1},{"from_mother":1,"from_father":2},{"from_mother":1,"from_father":2},{"from_mother":2,"from_father":0},{"from_mother":1,"from_father":2},{"from_mother":2,"from_father":2}]},"youth":{"food":2,"warmth":2},"seed":419576226},"likeness":666}]},"mother":{"id":10,"origin":{"genome":{"pairs":[{"from_mother":1,"from_father":0},{"from_mother":0,"from_father":1},{"from_mother":2,"from_father":1},{"from_mother":0,"from_father":2},{"from_mother":1,"from_father":0},{"from_mother":1,"from_father":0},{"from_mother":1,"from_father":2},{"from_mother":0,"from_father":2}]},"youth":{"food":2,"warmth":2},"seed":653229822},"likeness":589},"father":{"id":23,"origin":{"genome":{"pairs":[{"from_mother":1,"from_father":0},{"from_mother":2,"from_father":1},{"from_mother":1,"from_father":1},{"from_mother":1,"from_father":2},{"from_mother":1,"from_father":2},{"from_mother":1,"from_father":2},{"from_mother":1,"from_father":2},{"from_mother":2,"from_father":2}]},"youth":{"food":2,"warmth":2},"seed":747233364},"likeness":505},"water":{"food":2,"warmth":2},"seasons":[{"mother":4,"father":5,"water":{"food":2,"warmth":2},"best":589},{"mother":8,"father":5,"water":{"food":2,"warmth":2},"best":666},{"mother":10,"father":23,"water":{"food":2,"warmth":2},"best":638}]}
