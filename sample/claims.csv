year,description,coverage,amount
Typical year,Checkup,wellness,140
Typical year,Ear infection,illness,185.50
Typical year,Cut paw,accident,420
Typical year,Upset stomach,illness,310.25
One big accident,Broken leg,accident,4800
One big accident,Follow-up X-ray,accident,260
Long illness,Diagnosis,illness,1350
Long illness,Surgery,illness,3900
Long illness,Tooth extraction,dental,680
Long illness,Medication,illness,745.80
Long illness,Relapse,illness,2200
No claims,,,
