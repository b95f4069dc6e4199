name,medications
Nurse Okafor,insulin; inhaler; epinephrine
Mr Lund,inhaler
Ms Reyes,
