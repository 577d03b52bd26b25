import ./sample { sample_run }

test "each late or expired email is charged to the campaign that it waited behind for longest" {
  expect find_cases([sample_run()]).map(case => (case.campaign, case.harm, case.rival)) == [
    (:flash_sale, :delayed, some(:newsletter)),
    (:win_back, :delayed, some(:flash_sale)),
    (:price_drop, :expired, some(:newsletter)),
    (:growing_guide, :delayed, none),
  ]
}
