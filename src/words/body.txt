abdomen ankle aorta appendix arch arm armpit artery back backbone beard belly belly-button bicep
biceps bladder blood bone bottom bowel brain breast brow bum butt buttock calf capillary cartilage
cell cerebellum cheek cheekbone chest chin clavicle coccyx cochlea collarbone colon cornea cranium
cuticle diaphragm digit dimple ear eardrum earlobe elbow esophagus eye eyeball eyebrow eyelash
eyelid face feet femur fibula finger fingernail fingertip fist flesh foot forearm forehead
gallbladder gland groin gullet gum gut hair hamstring hand head heart heel hip humerus incisor
instep intestine iris jaw jawbone joint jugular kidney knee kneecap knuckle lap larynx lash leg
lens ligament limb lip liver lobe lung mandible marrow molar mouth muscle nail nape navel neck
nerve nipple nose nostril ovary palate palm pancreas patella pelvis pharynx pinkie pinky pore pupil
radius retina rib ribcage rump scalp scapula shin shoulder sinew sinus skeleton skin skull sole
spine spleen sternum stomach tailbone teeth temple tendon thigh thorax throat thumb thymus thyroid
tibia toe toenail tongue tonsil tooth torso trachea triceps trunk tummy ulna uterus uvula vein
vertebra waist windpipe womb wrist
