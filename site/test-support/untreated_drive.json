{"mountain":1,"orders":["probe",{"advance":{"length":4,"support":"shotcrete"}},{"advance":{"length":4,"support":"shotcrete"}},{"advance":{"length":4,"support":"shotcrete"}},"read_markers",{"advance":{"length":4,"support":"shotcrete"}},{"advance":{"length":3,"support":"shotcrete"}},"probe","read_markers",{"advance":{"length":3,"support":"girders"}},{"advance":{"length":3,"support":"girders"}},"read_markers","read_markers","read_markers",{"reinforce":[5,"long_bolts"]},"read_markers","read_markers",{"reinforce":[6,"long_bolts"]},"read_markers",{"advance":{"length":3,"support":"arches"}},"read_markers",{"advance":{"length":3,"support":"arches"}},"read_markers",{"advance":{"length":3,"support":"arches"}},"read_markers",{"advance":{"length":3,"support":"arches"}},"read_markers","probe",{"advance":{"length":3,"support":"arches"}},"read_markers",{"advance":{"length":6,"support":"shotcrete"}},"read_markers",{"advance":{"length":6,"support":"shotcrete"}},"probe","read_markers",{"advance":{"length":5,"support":"shotcrete"}},{"advance":{"length":3,"support":"arches"}},"read_markers",{"advance":{"length":3,"support":"arches"}},"read_markers",{"advance":{"length":3,"support":"arches"}},"read_markers",{"advance":{"length":3,"support":"arches"}},"read_markers",{"advance":{"length":3,"support":"arches"}},"read_markers","probe",{"advance":{"length":2,"support":"arches"}},"read_markers",{"advance":{"length":2,"support":"arches"}},"read_markers",{"advance":{"length":2,"support":"arches"}},"read_markers",{"advance":{"length":2,"support":"arches"}},"read_markers",{"advance":{"length":6,"support":"spot_bolts"}},{"advance":{"length":6,"support":"spot_bolts"}},"read_markers","probe",{"advance":{"length":6,"support":"spot_bolts"}},{"advance":{"length":2,"support":"spot_bolts"}},"read_markers",{"advance":{"length":2,"support":"arches"}},{"advance":{"length":2,"support":"arches"}},"read_markers",{"advance":{"length":2,"support":"arches"}},"read_markers",{"advance":{"length":4,"support":"shotcrete"}},"read_markers","probe",{"advance":{"length":4,"support":"shotcrete"}},{"advance":{"length":4,"support":"shotcrete"}},"read_markers",{"advance":{"length":2,"support":"shotcrete"}},"read_markers","read_markers"],"has_given_up":false}
