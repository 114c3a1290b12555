// The rows of notes for some longer rehearsals, whose summaries are known.

// A part from beat 1. Each gap is the time since its last note, or since 0, in tenths of a ms.
fn part(player: Str, beats_apart: Int, gaps: [Int]) -> Text {
  var rows = "", time = 0
  for at, gap in gaps {
    time += gap
    rows.add("{player},{1 + at * beats_apart},{F64(time) / 10_000.0}\n")
  }

  rows
}

pub fn quartet_led_by_cello() -> Text {
  [
    part("violin1", beats_apart: 1, gaps: [
      10235, 4922, 5162, 4771, 5270, 4919, 5017, 4983, 4816, 4933, 5178, 4884, 4890, 5238, 4946,
      4932, 4754, 4889, 5129, 4976, 5159, 5000, 5148, 4865, 4935, 5123, 4621, 4852, 5367, 4980,
      5051, 4851, 4959, 5043, 5058, 5036, 4831, 5019, 5027, 4977, 4940, 4888, 5098, 4808, 4804,
      4993, 5298, 5184, 4857, 5062, 4928, 4843, 5060, 4933, 5050, 4888, 4949, 5006, 4991, 4926,
      5030, 5293, 4824, 4930, 5078, 5210, 4681, 4806, 5146, 5178, 4964, 4892, 4959, 4971, 5062,
      5031, 5253, 4930, 4863, 4871, 5071, 4823, 4990, 5095, 4921, 4823, 5067, 5081, 4938, 4763,
      5085, 5006, 4897, 4946, 4876, 5160, 4809, 5240, 4852, 5167, 5021, 4959, 5153, 5160, 4901,
      4997, 5112, 4828, 4973, 4941, 5036, 5053, 5202, 4891, 5039, 5149, 4874, 5215, 5053, 5012,
      5172, 4967, 5037, 5163, 4945, 5072, 4632, 5009, 4966, 5035, 5086, 4686, 4957, 5115, 4738,
      4917, 5242, 4878, 5207, 4789, 5122, 4897, 5029, 5097, 5089, 4982, 5058, 5118, 5019, 5117,
      5054, 5065, 4927, 5066, 5032, 4915, 5168, 4966, 4911, 4998,
    ]),
    part("violin2", beats_apart: 1, gaps: [
      10015, 5079, 4863, 4941, 5200, 5149, 4907, 4719, 5232, 4932, 4961, 5326, 4762, 4939, 4899,
      5039, 4887, 4801, 5055, 5276, 4652, 5295, 4812, 5106, 4997, 4780, 4857, 5160, 4922, 5263,
      5001, 5085, 4785, 4810, 5174, 5010, 4718, 5129, 4891, 5101, 4989, 4848, 4936, 5146, 5000,
      4737, 5202, 5350, 4787, 5233, 5003, 4589, 4949, 4976, 5037, 5048, 4739, 5159, 4821, 4933,
      5066, 5212, 5236, 4854, 4843, 5028, 4964, 4876, 5287, 4681, 5005, 5142, 4715, 5121, 5148,
      5002, 5071, 4961, 5113, 4783, 4846, 5342, 4836, 4871, 4931, 5104, 4747, 5008, 5194, 4870,
      4926, 4994, 4993, 4845, 4820, 5101, 5057, 4979, 5085, 4978, 4897, 5203, 5159, 4995, 5023,
      5163, 4696, 5089, 4951, 4772, 5115, 5036, 5059, 5146, 5232, 4851, 5347, 5218, 4791, 4907,
      4992, 5067, 5300, 4847, 5038, 4923, 4910, 4960, 5172, 4873, 4977, 4940, 4820, 5126, 4734,
      5015, 4832, 5110, 4886, 5274, 4923, 4971, 5013, 4821, 5313, 5161, 5032, 5015, 5087, 4879,
      4672, 5178, 5398, 5183, 4897, 4949, 5048, 4952, 5040, 4931,
    ]),
    part("viola", beats_apart: 1, gaps: [
      10019, 5054, 5106, 4926, 5210, 4977, 5048, 4926, 4830, 5320, 4944, 4886, 5084, 4924, 4774,
      4850, 4912, 5051, 5033, 5115, 5060, 4938, 5192, 4977, 4807, 4944, 4675, 5145, 5084, 4903,
      5269, 4917, 4998, 4788, 4942, 5412, 4883, 4801, 5079, 4886, 4725, 5070, 4998, 5112, 4903,
      4975, 4990, 5085, 5110, 4925, 5066, 4959, 4836, 4936, 5057, 5100, 4916, 4932, 4964, 4934,
      5015, 5249, 5059, 4983, 4733, 4918, 5108, 5149, 4679, 5298, 4858, 4860, 5051, 5103, 4953,
      4875, 5128, 5095, 4934, 5027, 4981, 4961, 4992, 4796, 5037, 4898, 5193, 4764, 4972, 4872,
      5291, 4674, 5067, 4853, 4998, 5135, 5190, 4691, 5205, 5157, 5101, 4816, 4945, 5129, 4894,
      4909, 5065, 5217, 4987, 4828, 4947, 4862, 5021, 5142, 5073, 4980, 5214, 5175, 5073, 4924,
      5042, 4802, 5311, 5027, 4950, 5121, 4880, 5181, 4707, 4815, 5158, 4833, 4862, 5039, 4923,
      5059, 5021, 4820, 5189, 5060, 5019, 4839, 4882, 5296, 5078, 5106, 4997, 4951, 4940, 5001,
      4935, 5300, 5072, 5154, 4943, 5100, 4897, 4764, 5133, 5005,
    ]),
    part("cello", beats_apart: 1, gaps: [
      10034, 4875, 4956, 5179, 4987, 4796, 4871, 5100, 5119, 4832, 5103, 4878, 5032, 4969, 4850,
      4814, 5108, 5115, 5022, 4942, 5044, 4978, 5027, 4805, 4887, 4987, 5172, 5036, 4936, 5050,
      4994, 4955, 4956, 5108, 4973, 4908, 4838, 4921, 5135, 4803, 5075, 5043, 4874, 4985, 5123,
      5107, 5091, 4909, 4973, 4798, 4843, 5037, 5062, 5148, 4783, 5026, 5048, 4872, 5037, 5147,
      5151, 4991, 4839, 4977, 5006, 4896, 5120, 5012, 4913, 4863, 4984, 4912, 5187, 4972, 5069,
      5015, 4995, 4933, 4788, 5124, 4958, 5016, 4903, 5105, 4871, 4904, 4984, 4974, 5030, 4857,
      5048, 4926, 4829, 5064, 5139, 4866, 4950, 5233, 5129, 5052, 4960, 5062, 5029, 4892, 5059,
      4975, 5093, 4996, 4922, 4906, 5072, 4939, 5152, 5116, 5096, 4955, 5034, 5123, 4980, 5062,
      5106, 5253, 4883, 4835, 5035, 4699, 5150, 5053, 4995, 4878, 4913, 4826, 5082, 4985, 4933,
      4981, 4965, 5021, 5049, 4842, 5109, 5039, 5186, 4912, 5147, 5036, 5097, 4906, 5129, 4978,
      5261, 5093, 4876, 4935, 5002, 5055, 4987, 4911, 4986, 4929,
    ]),
  ].join("")
}

pub fn duo_swapping_the_lead() -> Text {
  [
    part("violin", beats_apart: 1, gaps: [
      9909, 5003, 5107, 4860, 5104, 5028, 5037, 5017, 4798, 5087, 5089, 5021, 5149, 5048, 5017,
      5061, 4855, 5115, 5172, 4902, 5100, 4914, 4914, 5028, 4860, 5092, 4829, 5295, 4971, 4925,
      5068, 5251, 4763, 4901, 5185, 5120, 4880, 4863, 5026, 4896, 5156, 4778, 4955, 4934, 5157,
      5187, 4897, 5007, 4857, 5045, 5076, 4957, 4958, 4860, 5098, 4998, 4910, 4838, 5154, 4898,
      5266, 5073, 4860, 4988, 5177, 4897, 4924, 4968, 4896, 5095, 5026, 5050, 4951, 4971, 4963,
      5063, 4794, 5087, 4923, 5028, 5000, 4878, 5013, 4991, 4993, 5092, 5288, 4982, 5024, 5084,
      5029, 4942, 5066, 4974, 5142, 4695, 5040, 4953, 4977, 5159, 4954, 4951, 5048, 5009, 4939,
      5007, 5015, 5037, 4860, 5027, 5084, 4763, 4999, 4934, 4999, 5082, 4728, 4829, 4915, 5012,
      4756, 4936, 5001, 4984, 5147, 4685, 5106, 4994, 4970, 5094, 4907, 5154, 5097, 5055, 4938,
      4988, 5110, 4989, 4943, 5045, 5016, 4937, 5119, 4768, 5027, 4991, 4963, 5027, 5113, 4849,
      4962, 5034, 5062, 5037, 4873, 4716, 5161, 4941, 5023, 4918, 5031, 4987, 5099, 5127, 4972,
      4900, 4887, 4960, 4769, 5162, 4811, 4980, 5024, 5069, 4964, 5176, 5031, 5096, 4925, 4944,
      4898, 5019, 4890, 5135, 5156, 4902, 5103, 5093, 4866, 4846, 5181, 4812, 5101, 5038, 5124,
      4951, 5129, 5135, 4869, 5079, 995671, 8075, 7480, 7730, 7337, 7712, 7813, 7719, 7657, 7707,
      7590, 7437, 7795, 7944, 7466, 7667, 7699, 7457, 7551, 8121, 7845, 7465, 7779, 7819, 7525,
      7409, 7845, 7608, 7956, 7400, 7454, 7700, 7599, 7593, 7950, 7525, 7563, 7615, 7347, 7583,
      7881, 7617, 7719, 7654, 7645, 7849, 7563, 7690, 7589, 7593, 7467, 7609, 7792, 7462, 7861,
      7601, 7617, 7533, 7740, 7500, 7854, 7459, 7619, 7642, 7580, 7784, 7601, 7707, 7827, 7560,
      7622, 7629, 7816, 7485, 7608, 7861, 7403, 7723, 7294, 7549, 7921, 7511, 7403, 7887, 7813,
      7492, 7562, 7508, 7749, 7804, 7438, 7959, 7423, 7649, 7600, 7670, 7526, 7529, 7570, 7611,
      7766, 7552, 7781, 7555, 7512, 7573, 7821, 7571, 7544, 7711, 7472, 7827, 7495, 7687, 7714,
      7599, 7552, 7642, 7624, 7671, 7328, 7511, 7707, 7627, 7463, 7783, 7420, 7779, 7738, 7619,
      7420, 7777, 7700, 7535, 7542, 7816, 7497, 7491, 7756, 7705, 7784, 7567, 7615, 7432, 7960,
      7613, 7588, 7447, 7450, 7773, 7651, 7639, 7562, 7795, 7755, 7504, 7868, 7843, 7484, 7473,
      7839, 7401, 7972, 7335, 7835, 7710, 7637, 7922, 7573, 7588, 7878, 7457, 7668, 7708, 7529,
      7429, 7827, 7738, 7739, 7404, 7789, 7511, 7630, 7687, 7900, 7369, 7889, 7783, 7423, 7661,
      7511, 7638, 7771, 7727, 7589, 7634, 7700, 7458, 7567, 7658, 7644, 7746, 7515, 7579, 7484,
      7484, 8010, 7643, 7701, 7362, 7565, 7866, 7303, 7645, 7502, 7488, 7838, 7571, 7685, 7779,
      7591, 7408, 7735, 7749, 7661, 7653, 7661, 7543, 7766, 7453, 7698, 7591, 7943, 7393, 7743,
      7671, 7657, 7810, 7580, 7770, 7559, 7624, 7761, 7466, 7896, 7588, 7676, 7372, 7560, 7647,
      7848, 7657, 7517, 7528, 7646, 7473, 7820, 7675, 7587, 7628, 7813, 7392, 7697, 7683, 7736,
      7473, 7579, 7560, 7979, 7670, 7685, 7511, 7505, 7790, 7280, 7851, 7574, 7804, 7728, 7555,
      7689, 7581, 7481, 7586, 7656, 7586, 7773, 7605, 7447, 7831, 7731, 7576, 7669, 7586, 7653,
      7746, 7892, 7621, 7816, 7734, 7775, 7690, 7480, 7576, 7792, 7758, 7404, 7602, 7811, 7570,
      7550, 7820, 7735, 7486, 7705, 7781, 7663, 7686, 7666, 7744, 7558, 7650, 7592, 7473, 7662,
      7909, 7075, 7439, 7793, 8195, 7407, 7589, 7823, 7628, 7704, 7363, 7679, 7812, 7673, 7889,
      7423, 7601, 7427, 7731, 7763, 7400, 7554, 7606, 7758, 7783, 7878, 7699, 7640, 7719, 7560,
      7969, 7687, 7492, 7628, 7600,
    ]),
    part("cello", beats_apart: 1, gaps: [
      9793, 5236, 5128, 5195, 5057, 4814, 5119, 5131, 5236, 4834, 4929, 5039, 4945, 5016, 5053,
      4921, 5293, 5185, 4712, 5153, 4784, 5184, 5265, 4857, 4585, 5087, 4987, 5059, 4998, 5126,
      5161, 4876, 5211, 4985, 4697, 5120, 5309, 4820, 4892, 5231, 4857, 4881, 4983, 5049, 4785,
      5196, 4881, 4907, 4985, 5108, 5105, 4992, 5001, 4886, 5142, 5012, 4808, 4860, 4809, 5213,
      4864, 5263, 4946, 5185, 4807, 5109, 5034, 5066, 4760, 5115, 4781, 5038, 5006, 4994, 5183,
      4761, 5129, 4944, 4823, 5077, 5241, 4777, 4820, 5084, 4975, 4787, 5137, 5187, 5281, 5026,
      5021, 4996, 5005, 4943, 5175, 4966, 5061, 4800, 4783, 5221, 4949, 5241, 4823, 5049, 4898,
      5084, 4948, 4897, 5010, 5044, 4881, 5120, 4917, 4951, 5029, 4987, 5049, 4863, 4782, 4855,
      5071, 4611, 4954, 4943, 5045, 4942, 4862, 5062, 5037, 4955, 5148, 4916, 4918, 5201, 5065,
      5134, 4986, 4852, 5103, 4939, 5115, 4921, 4865, 5167, 4855, 4946, 5159, 4728, 5068, 5154,
      4854, 4959, 4896, 5203, 4996, 4966, 4712, 5077, 5042, 4876, 5079, 4873, 4935, 5229, 4945,
      5057, 5019, 4925, 4982, 4448, 5334, 4778, 5054, 4969, 5019, 4997, 5169, 4994, 5193, 4756,
      5122, 4886, 5077, 5068, 4967, 5084, 4949, 5011, 5099, 4803, 5015, 5306, 4956, 4962, 5062,
      4682, 5026, 5339, 5092, 5029, 995485, 7487, 7762, 7396, 7658, 7705, 7697, 7662, 7664, 7675,
      7573, 7692, 7879, 7608, 7697, 7625, 7622, 7701, 7834, 7715, 7589, 7673, 7736, 7502, 7477,
      7952, 7720, 7729, 7550, 7626, 7515, 7707, 7648, 7638, 7661, 7699, 7431, 7390, 7783, 7654,
      7538, 7754, 7744, 7670, 7786, 7501, 7723, 7620, 7522, 7563, 7630, 7617, 7703, 7670, 7679,
      7585, 7522, 7799, 7613, 7692, 7676, 7576, 7590, 7509, 7755, 7519, 7665, 7741, 7774, 7579,
      7650, 7658, 7558, 7792, 7610, 7521, 7665, 7650, 7585, 7590, 7502, 7732, 7713, 7753, 7445,
      7564, 7682, 7517, 7707, 7702, 7744, 7469, 7672, 7608, 7682, 7551, 7551, 7546, 7641, 7648,
      7681, 7835, 7549, 7508, 7695, 7545, 7627, 7672, 7657, 7598, 7520, 7544, 7697, 7706, 7670,
      7651, 7603, 7639, 7404, 7534, 7595, 7711, 7457, 7577, 7707, 7701, 7543, 7605, 7675, 7572,
      7686, 7573, 7709, 7586, 7829, 7545, 7468, 7649, 7728, 7697, 7586, 7656, 7558, 7784, 7603,
      7561, 7558, 7611, 7733, 7492, 7614, 7623, 7789, 7647, 7478, 7858, 7750, 7562, 7657, 7745,
      7572, 7701, 7620, 7696, 7534, 7852, 7752, 7610, 7726, 7664, 7599, 7653, 7634, 7652, 7526,
      7776, 7694, 7700, 7481, 7725, 7561, 7629, 7681, 7850, 7600, 7684, 7639, 7748, 7631, 7500,
      7642, 7667, 7582, 7679, 7645, 7622, 7588, 7631, 7629, 7646, 7774, 7455, 7551, 7585, 7637,
      7702, 7494, 7803, 7492, 7568, 7644, 7581, 7609, 7395, 7591, 7758, 7591, 7752, 7661, 7612,
      7420, 7827, 7612, 7641, 7615, 7604, 7631, 7735, 7596, 7732, 7618, 7821, 7597, 7617, 7669,
      7612, 7740, 7527, 7631, 7692, 7715, 7758, 7684, 7712, 7446, 7674, 7630, 7488, 7745, 7605,
      7506, 7796, 7478, 7602, 7649, 7791, 7516, 7745, 7700, 7560, 7566, 7609, 7765, 7535, 7686,
      7441, 7669, 7849, 7770, 7534, 7632, 7614, 7578, 7404, 7722, 7815, 7591, 7757, 7457, 7877,
      7521, 7535, 7565, 7763, 7545, 7688, 7671, 7504, 7797, 7573, 7583, 7643, 7689, 7607, 7890,
      7696, 7746, 7809, 7738, 7671, 7660, 7677, 7593, 7553, 7777, 7537, 7727, 7700, 7569, 7699,
      7693, 7621, 7600, 7769, 7688, 7718, 7636, 7729, 7620, 7513, 7682, 7585, 7556, 7731, 7690,
      7424, 7506, 7640, 7720, 7583, 7761, 7732, 7748, 7563, 7550, 7780, 7623, 7720, 7740, 7557,
      7674, 7439, 7764, 7579, 7491, 7605, 7681, 7576, 7877, 7680, 7833, 7555, 7597, 7667, 7767,
      7788, 7746, 7523, 7725, 7369,
    ]),
  ].join("")
}

pub fn dragging_duo_led_by_cello() -> Text {
  [
    part("violin", beats_apart: 1, gaps: [
      10130, 5141, 5282, 5074, 5259, 5403, 5055, 5101, 5298, 5257, 5211, 4962, 5069, 5159, 5027,
      5109, 5090, 5233, 5362, 4893, 5366, 4686, 5360, 5295, 4924, 5270, 4930, 5110, 5298, 5213,
      4874, 5367, 5212, 5226, 5123, 5191, 5231, 4988, 5264, 5114, 5150, 4885, 5437, 4899, 5451,
      5041, 5020, 5078, 5200, 5338, 5042, 5391, 5063, 5357, 4709, 5520, 5076, 4988, 5427, 5004,
      5123, 5026, 5132, 5161, 5095, 5266, 5222, 5095, 5051, 5431, 5240, 5009, 5425, 4877, 5145,
      5105, 5271, 5145, 5008, 5211, 5322, 5135, 5034, 5466, 5179, 5082, 5166, 5038, 5283, 4783,
      5156, 5196, 5053, 5034, 5115, 5241, 4984, 5191, 5154, 4995, 5423, 4887, 5283, 5030, 5142,
      5068, 5096, 5134, 5258, 5120, 5131, 4885, 5337, 5048, 5197, 5171, 5223, 4983, 5085, 5312,
      5271, 5134, 5191, 4836, 5297, 5119, 5098, 5280, 4990, 5015, 5274, 5023, 4865, 5032, 5221,
      4887, 5244, 5332, 4947, 5009, 5081, 4846, 5242, 5147, 5085, 5316, 4974, 5200, 5075, 5276,
      5039, 4842, 5251, 5182, 4911, 5292, 5211, 5283, 5130, 5186, 5252, 5222, 4984, 5261, 4973,
      5177, 4976, 5176, 5372, 5214, 5201, 4906, 5134, 5060, 4878, 5348, 4950, 5122, 5120, 5229,
      5247, 5123, 4959, 5379, 5260, 5123, 5079, 5134, 4962, 5301, 4858, 5108, 5119, 4964, 5384,
      4971, 5199, 5187, 4982, 5376, 4904, 5310, 5069, 5188, 4969, 4936, 5260, 5088, 5229, 5092,
      4939, 5493, 5167, 5042, 5115, 5182, 5006, 5036, 5271, 4768, 5343, 4855, 5011, 5395, 4850,
      5539, 4678, 5308, 5140, 5197, 5376, 5087, 5052, 5094, 5160, 5072, 4986, 5083, 5273, 5148,
      5386, 4786, 5400, 4879, 5242, 5088, 5347, 5245, 4869, 5418, 5013, 4946, 5273, 5151, 5158,
      5235, 4998, 4977, 5399, 5058, 5136, 5188, 5221, 5015, 5297, 5233, 5128, 5163, 5136, 5012,
      5239, 5024, 4919, 5378, 4918, 5125, 5106, 5084, 5164, 4979, 5185, 4925, 5348, 5208, 5505,
      4843, 5270, 5030, 5370, 5067, 5165, 5387, 5003, 5258, 4928, 5295, 5179, 4950, 5241, 5210,
      4767, 5493, 5045, 5141, 4888, 5197, 5253, 5142, 5200, 4748, 5122, 5218, 5110, 4756, 5406,
      4853, 5256, 5097, 5314, 4911, 5147, 5271, 5262, 5060, 5170, 5036, 5317, 5032, 5120, 5135,
      5104, 5171, 5049, 5141, 5343, 5224, 5139, 5279, 5288, 4884, 5306, 4963, 5410, 5102, 5072,
      5090, 5200, 5297, 5156, 5352, 4989, 5243, 5142, 5457, 5183, 5246, 4785, 5440, 5238, 4865,
    ]),
    part("cello", beats_apart: 1, gaps: [
      10130, 5089, 5137, 5172, 5350, 5117, 5286, 5172, 5196, 5001, 5201, 5014, 5080, 5018, 5207,
      5267, 5228, 5080, 5168, 5217, 4962, 5177, 5209, 4910, 5110, 5234, 5188, 5044, 5174, 4958,
      5437, 5071, 5261, 5250, 5032, 5156, 5293, 5036, 5290, 5044, 5008, 5260, 5086, 5415, 4903,
      5117, 5147, 5073, 5272, 5225, 5302, 5165, 5165, 5088, 5260, 5033, 5019, 5244, 5093, 5213,
      4968, 5058, 5204, 5159, 5101, 5306, 5143, 5350, 5250, 5193, 5097, 5094, 4981, 5372, 5006,
      5202, 5082, 5176, 5314, 5193, 5133, 5132, 5300, 5162, 5080, 5168, 5090, 5205, 4857, 5211,
      4987, 5115, 5123, 5169, 5150, 5161, 5252, 5044, 5013, 5157, 5008, 5200, 5277, 4996, 4962,
      5212, 5268, 5000, 5285, 5043, 5068, 5102, 5072, 5320, 5067, 5259, 5104, 5053, 5306, 5182,
      5140, 5036, 5307, 5003, 5246, 5128, 5179, 4934, 5233, 4985, 5128, 4904, 5105, 5229, 4966,
      5160, 5013, 5070, 5125, 4953, 5083, 5176, 5068, 5022, 5251, 5223, 5169, 4926, 5304, 5068,
      4939, 5137, 5033, 5146, 5148, 5271, 5244, 5199, 5147, 5151, 5181, 5246, 5161, 4993, 5074,
      5140, 5269, 5221, 5105, 5173, 4958, 5200, 5121, 4976, 4979, 5230, 5102, 5256, 5097, 5028,
      5253, 5179, 5378, 5067, 5079, 5124, 5095, 4965, 5321, 4842, 5135, 5012, 5130, 5174, 5136,
      5316, 5103, 5188, 5103, 4889, 5292, 4973, 5181, 5153, 5045, 5257, 5066, 5034, 5059, 5138,
      5383, 4999, 5112, 5268, 4995, 5050, 5137, 5160, 5019, 5152, 4905, 5283, 5054, 5064, 5310,
      4937, 5300, 5054, 5209, 5298, 5091, 5038, 5073, 5196, 5160, 5220, 4888, 5330, 5024, 5220,
      4960, 5341, 5018, 5345, 5136, 5089, 4996, 5135, 5357, 5033, 5193, 4949, 5244, 5188, 5260,
      4951, 4990, 5326, 5147, 4998, 5284, 5165, 5088, 5330, 5167, 5072, 5202, 5171, 5039, 5161,
      4972, 5115, 5166, 5025, 5214, 5103, 5130, 4995, 5007, 5120, 5071, 5421, 5109, 5214, 5134,
      5289, 4994, 5220, 5141, 5203, 5405, 4952, 5285, 4923, 5279, 5158, 5007, 5172, 5297, 4858,
      5355, 5077, 5063, 5015, 5118, 5230, 5120, 5152, 4897, 5093, 5110, 5131, 4922, 5173, 5003,
      5174, 5212, 5035, 5194, 5239, 5229, 5120, 5296, 5000, 5080, 5208, 5197, 5107, 5052, 5094,
      5032, 5288, 5135, 5346, 5154, 5235, 4982, 5263, 5104, 5141, 5226, 5364, 5047, 5041, 5258,
      5142, 5166, 5182, 5305, 5081, 5216, 5228, 5270, 5182, 5183, 5190, 5322, 4976, 5096, 5265,
    ]),
  ].join("")
}

pub fn trio_with_cello_in_whole_notes() -> Text {
  [
    part("violin", beats_apart: 1, gaps: [
      10104, 5119, 5122, 5246, 5207, 5257, 5106, 5292, 5079, 5300, 5082, 5014, 5258, 5017, 5124,
      5295, 5236, 4884, 5053, 5171, 5133, 5042, 5149, 5278, 5064, 5148, 5257, 5009, 5129, 5090,
      5100, 5104, 5346, 5162, 5186, 4992, 5245, 5094, 5173, 5272, 5052, 5142, 5078, 5101, 5163,
      5124, 4795, 5243, 5049, 5230, 5240, 5072, 5206, 4992, 4880, 5428, 5073, 4969, 4985, 5139,
      5176, 5124, 5228, 4911, 5174, 5238, 5060, 5177, 4993, 5135, 4912, 5160, 5001, 5233, 5187,
      4987, 5168, 5185, 5060, 5050, 5241, 4980, 5116, 5011, 5091, 5364, 5039, 5175, 5210, 5052,
      5287, 5208, 5026, 5387, 4865, 5144, 5554, 5160, 5038, 5259, 5203, 5146, 5114, 5102, 5227,
      4943, 5171, 5175, 5116, 5367, 5099, 5270, 4947, 5333, 5064, 5089, 5429, 5273, 5074, 5288,
    ]),
    part("viola", beats_apart: 1, gaps: [
      10077, 5030, 5453, 5093, 5217, 5202, 5379, 5002, 5244, 5141, 4913, 5265, 5133, 4890, 5384,
      5069, 5178, 5182, 5084, 5036, 5149, 5409, 5119, 4785, 5071, 5243, 5093, 5230, 5188, 5325,
      5086, 5019, 5093, 5176, 5074, 5165, 5061, 5369, 4972, 5186, 5166, 5104, 5044, 5244, 5148,
      5069, 5150, 5079, 4876, 5182, 5251, 5257, 4862, 5223, 5327, 5086, 5166, 5021, 5107, 4748,
      5298, 4924, 4994, 5243, 5302, 5081, 5144, 5074, 4943, 5161, 5022, 5173, 5080, 5018, 4956,
      5224, 5162, 5327, 5222, 5128, 4936, 5116, 4853, 5023, 5057, 5063, 5214, 5417, 5297, 5349,
      4978, 5234, 5261, 5009, 5396, 5066, 4976, 5304, 5195, 5074, 5336, 5037, 5080, 5261, 5153,
      4900, 5211, 5246, 5188, 5124, 5223, 4963, 5316, 5074, 5452, 5150, 5007, 5268, 5098, 5067,
    ]),
    part("cello", beats_apart: 4, gaps: [
      10038, 20351, 20498, 20910, 20360, 20798, 20519, 20093, 20778, 20303, 20598, 20759, 20680,
      20012, 20801, 20341, 20165, 20702, 20526, 20119, 20652, 20494, 20152, 20888, 20312, 20910,
      20855, 20431, 20358, 20773,
    ]),
  ].join("")
}

pub fn duo_pausing_every_seventh_beat() -> Text {
  [
    part("violin", beats_apart: 1, gaps: [
      20146, 4921, 5247, 4811, 5006, 5048, 4963, 15329, 5042, 4832, 5233, 5033, 5063, 4988, 15268,
      5056, 4976, 4924, 5252, 5117, 5153, 15011, 5139, 5115, 4971, 5389, 5218, 5032, 15017, 5022,
      4999, 4945, 4986, 5280, 5150, 15038, 5126, 5095, 4943, 4952, 5225, 4965, 15041, 5069, 4956,
      5107, 4987, 5076, 5110, 15049, 5226, 5064, 5116, 4792, 5068, 5106, 14990, 5173, 4835, 4887,
      5065, 5164, 4871, 15006, 4777, 5300, 4915, 5190, 4959,
    ]),
    part("cello", beats_apart: 1, gaps: [
      20068, 5149, 4917, 5187, 4870, 5067, 5314, 14953, 4967, 5116, 4936, 5033, 5165, 4998, 14970,
      5343, 5090, 5177, 4924, 5146, 5130, 15166, 5152, 5023, 5107, 4890, 5092, 4930, 15237, 5276,
      4743, 5116, 5212, 4978, 4923, 15260, 4809, 5219, 5203, 5094, 5103, 4973, 15094, 5147, 4956,
      5051, 5167, 5060, 4975, 14957, 4928, 4990, 4953, 5078, 5166, 5091, 15043, 4883, 5163, 5080,
      5008, 4947, 4971, 15102, 5063, 5001, 5021, 5027, 5107,
    ]),
  ].join("")
}
