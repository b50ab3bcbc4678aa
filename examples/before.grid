501 504 504 509 511 511 512 514 516 521 524 524 524 527 532 534 534 536
504 505 509 510 511 515 517 518 520 523 525 527 527 533 533 536 539 538
507 509 513 514 514 520 520 520 524 528 528 532 531 535 537 540 540 543
512 512 514 517 519 519 521   . 528 529 533 535 536 537 538 540 541 546
513 517 518 519 522 525 528 528 532 531 534 534 536 539 542 546 548 547
515 519 520 523 526 525 527 531 531 535 537 537 541 543 545 546 550 553
518 522 526 525 529 530 531 534 537 540 539 542 546 544 548 548 553 553
523 525 527 531 529 534 534 538 538 539 541 543 545 548 553 552 557 555
528 529 532 531 534 534 536 542 542 545 545 549 549 551 555 557 559 558
528 532 534 534 538 538 542 542 543 545 549 551 552 557 556 558 562 563
531 534 534 538 542 540 546 547 546 551 553 552 557 557 562 561 564 566
536 537 540 543 542 545 547 550 552 551 555 556 557 562 565 564 567 567
