{"recommended":null,"baseline":{"states":[["sea","wall","cut_off","island","dry"]],"clearing_h":[[null,null,null,null,null]],"cut_off":[{"row":1,"column":3},{"row":1,"column":5}],"moorings":[{"name":"Berth","peak_m_s":0,"limit_m_s":0.5,"too_fast":false}],"hours_over":14,"frontages":[{"name":"Flats","state":"cut_off","slowest":{"row":1,"column":3},"clearing_h":null,"target_h":10,"met":false}],"openings":[],"water_m3":{"start":200,"end":200,"unaccounted":0},"dye_m3":{"start":200,"end":200,"unaccounted":0}},"layouts":[{"culverts":["Cut"],"cost":500,"sooner_by_h":0,"mooring_days":1,"flushing":{"states":[["sea","wall","stale","island","dry"]],"clearing_h":[[null,null,null,null,null]],"cut_off":[{"row":1,"column":5}],"moorings":[{"name":"Berth","peak_m_s":0,"limit_m_s":0.5,"too_fast":false}],"hours_over":14,"frontages":[{"name":"Flats","state":"stale","slowest":{"row":1,"column":3},"clearing_h":null,"target_h":10,"met":false}],"openings":[{"name":"Cut","to_sea":true,"water_m3":{"inward":0,"outward":0},"dye_m3":{"inward":0,"outward":0}}],"water_m3":{"start":200,"end":200,"unaccounted":0},"dye_m3":{"start":200,"end":200,"unaccounted":0}}}]}
