498 501 500 502 502 501 499 501 505 512 516 724 997 363 218 505 929 888
501 498 502 495 494 496 500 500 506 511 518 550 127 180 135 812 708 215
502 502 499 497 489 490 491 490 502 507 514 957 455 947 176 187 656 564
505 498 495 492 485 482 482 483 493 501 516 917 474 624 544 525 978 828
504 499 493 486 481 478 476 482 489 498 509 280 823 252 434 606 980 446
504 503 490 484 476 470 468 478 481 498 511 520 532 535 544 544 550 553
506 502 496 483 477 475 471 479 488 502 510 525 535 540 547 547 553 552
512 509 499 493 480 480 475 485 489 503 512 525 534 541 552 551 558 553
516 514 507 498 492 486 485 494 498 514 519 535 537 546 550 555 557 560
521 521   . 506 504 501 501 506 510 520 532 537 545 552 554 557 561 563
527 527   . 520 520 513 517 519 523 533 541 541 551 553 562 561 566 568
532 532 532 532 524 526 530 530 537 538 548 550 551 560 565 563 568 569
